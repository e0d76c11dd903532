// Which numbers round to a given double. The gap on each side of one is its last place, except that
// it's half as wide just below a power of two.

import ./ieee { has_a_value, limit, value }
import ./multiples {
  apart, divides, divides_itself, divides_negative, divides_sum, finer, is_power, powers_double,
  size,
}
import ./rounding {
  fits, is_double, last_place, least, nearest, rounded, rounds_evenly, rounds_to_a_double, stays,
}

// The distance from a double to the next one, in the direction of x.
pub spec fn gap(double: Int, x: Int) -> Int { last_place(double + toward(x, 1)) }

pub spec fn toward(x: Int, distance: Int) -> Int {
  if x < 0 { -distance } else { distance }
}

pub spec fn have_one_sign(a: Int, b: Int) -> Bool { (a < 0) == (b < 0) and (a > 0) == (b > 0) }

pub proof fn neighbor(double: Int, x: Int) {
  require is_double(double)

  spec width = gap(double, x)
  claim divides(width, double) and is_double(double + toward(x, width))
  claim width <= last_place(double)
  claim if 0 < size(x) < width { last_place(double + x) == width }

  step = last_place(double)
  divides_negative(step, double)
  apart(step, size(double), (1 << 53) * step)
  powers_double(width, step)
  finer(width, step, double)

  apart(width, size(double), (1 << 52) * width)
  fits(width, double + toward(x, width))
  powers_double(width, last_place(double + x))
}

pub proof fn rounds_within_gap(double: Int, x: Int) {
  require is_double(double)

  spec width = gap(double, x)
  claim if 2 * size(x) < width { rounded(double + x) == double }
  claim if rounded(double + x) == double { 2 * size(x) <= width }
  claim if width < 2 * size(x) < 2 * width { rounded(double + x) == double + toward(x, width) }
  claim if size(x) < width {
    rounded(double + x) == double or rounded(double + x) == double + toward(x, width)
  }

  neighbor(double, x)
  nearest(double + x, double + toward(x, width))
  stays(double)
  if 0 < size(x) < width { apart(width, rounded(double + x), double) }
}

pub proof fn nothing_within_gap(double: Int, other: Int) {
  require is_double(double), is_double(other)
  claim other == double or size(other - double) >= gap(double, other - double)

  stays(other)
  rounds_within_gap(double, other - double)
}

pub proof fn power_is_double(p: Int) {
  require is_power(p), p >= least()
  claim is_double(p) and is_double(-p)

  fits(p, p)
}

// If a gap has room for anything to be rounded off, then half of it is a double.
pub proof fn half_gap(double: Int, x: Int) {
  require is_double(double), rounded(double + x) == double, divides(least(), x), x != 0

  spec half = gap(double, x) / 2
  claim gap(double, x) == 2 * half and is_power(half) and is_double(half) and is_double(-half)
  claim size(x) <= half

  rounds_within_gap(double, x)
  power_is_double(half)
}

// Rounding keeps the sign of a sum of doubles, and changes it by 2^-53 at most.
pub proof fn rounds_closely(n: Int) {
  require divides(least(), n)
  claim have_one_sign(rounded(n), n) and (1 << 53) * size(n - rounded(n)) <= size(rounded(n))
  claim divides(least(), n - rounded(n))

  rounds_to_a_double(n)
  divides_sum(least(), n, rounded(n))
}

// The tie above the largest double rounds up.
proof fn last_tie_overflows() {
  spec step = 1 << (2148 + 1024 - 53)
  claim is_power(step) and rounded(limit() - step / 2) == limit()
}

// So the double on the other side of a tie is finite, if the one that it rounds to is.
pub proof fn tie_is_finite(word: F64, x: Int) {
  spec double = value(word)

  require word.is_finite(), rounded(double + x) == double, 2 * size(x) == gap(double, x)

  claim size(double + 2 * x) < limit()

  has_a_value(word)
  power_is_double(limit())
  nothing_within_gap(double, toward(x, limit()))
  neighbor(double, x)
  if size(double + 2 * x) >= limit() {
    last_tie_overflows()
    prove size(double + 2 * x) == limit()
    powers_double(gap(double, x), 1 << (2148 + 1024 - 53))
    prove size(double + x) == limit() - (1 << (2148 + 1024 - 54))
    rounds_evenly(double + x)
  }
}
