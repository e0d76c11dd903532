// Rounding to a double, on exact numbers with no upper limit. A number here is a count of 2^-2148,
// since every double is a whole number of those, and so is the product of any two.

import ./multiples {
  apart, divides, finer, is_power, multiple, powers_double, product_of_powers, shifted_power, size,
}

// The smallest double, 2^-1074.
pub spec fn least() -> Int { 1 << 1074 }

// The unit in the last place of a double that's as large as n.
pub spec fn last_place(n: Int) -> Int {
  opaque

  decreases size(n)
  claim is_power(result) and result >= least()
  claim size(n) < (1 << 53) * result and (result == least() or size(n) >= (1 << 52) * result)

  proof shifted_power(1074)

  if size(n) < (1 << 53) * least() { return least() }

  // Long strides keep this quick enough for the tests to run.
  stride = if size(n) < (1 << 100) * least() { 2 } else { 1 << 48 }
  proof shifted_power(48)
  proof product_of_powers(stride, last_place(size(n) / stride))
  stride * last_place(size(n) / stride)
}

// The nearest multiple of n's last place, with a tie going to the even one.
pub spec fn rounded(n: Int) -> Int {
  opaque

  step = last_place(n)
  (below, rest) = (size(n) / step, size(n) % step)
  count = if 2 * rest > step or (2 * rest == step and below % 2 == 1) { below + 1 } else { below }
  (if n < 0 { -count } else { count }) * step
}

// Whether n fits a double's 53 bits.
pub spec fn is_double(n: Int) -> Bool { divides(last_place(n), n) }

pub proof fn places_rise(small: Int, large: Int) {
  require size(small) <= size(large)
  claim last_place(small) <= last_place(large)
}

pub proof fn rounds_by_half_a_place(n: Int) {
  claim divides(last_place(n), rounded(n)) and 2 * size(rounded(n) - n) <= last_place(n)
}

pub proof fn rounds_evenly(n: Int) {
  claim rounded(-n) == -rounded(n) and last_place(-n) == last_place(n)
}

// Up to 2^53 steps fit a double.
pub proof fn fits(step: Int, n: Int) {
  require is_power(step), step >= least(), divides(step, n), size(n) <= (1 << 53) * step
  claim is_double(n)

  powers_double(step, last_place(n))
  if last_place(n) <= step {
    finer(last_place(n), step, n)
  } else {
    multiple(2 * step, 1 << 52)
    multiple(2 * step, -(1 << 52))
  }
}

pub proof fn stays(n: Int) {
  require is_double(n)
  claim rounded(n) == n

  apart(last_place(n), rounded(n), n)
}

// A double is a multiple of the last place of anything that's no larger.
pub proof fn on_grid_of(small: Int, double: Int) {
  require is_double(double), size(small) <= size(double)
  claim divides(last_place(small), double)

  places_rise(small, double)
  finer(last_place(small), last_place(double), double)
}

pub proof fn whole_leasts(n: Int) {
  require is_double(n)
  claim divides(least(), n) and is_power(least()) and (n == 0 or size(n) >= last_place(n))

  on_grid_of(0, n)
}

pub proof fn rounds_to_a_double(n: Int) {
  claim is_double(rounded(n)) and last_place(rounded(n)) >= last_place(n)
  claim last_place(n) == least() or size(rounded(n)) >= (1 << 52) * last_place(n)

  step = last_place(n)
  apart(step, size(rounded(n)), (1 << 53) * step)
  apart(step, size(rounded(n)), (1 << 52) * step)
  fits(step, rounded(n))
  powers_double(step, last_place(rounded(n)))
}

// No double is nearer.
pub proof fn nearest(n: Int, double: Int) {
  require is_double(double)
  claim size(rounded(n) - n) <= size(double - n)

  step = last_place(n)
  if last_place(double) >= step {
    finer(step, last_place(double), double)
    apart(step, rounded(n), double)
  } else {
    powers_double(step, last_place(double))
    edge = if n < 0 { -(1 << 52) } else { 1 << 52 }
    apart(step, rounded(n), edge * step)
  }
}

pub proof fn keeps_order(low: Int, high: Int) {
  require low <= high
  claim rounded(low) <= rounded(high)

  rounds_to_a_double(low)
  rounds_to_a_double(high)
  nearest(low, rounded(high))
  nearest(high, rounded(low))
}

pub proof fn keeps_multiples(step: Int, n: Int) {
  require is_power(step), divides(step, n)
  claim divides(step, rounded(n))

  rounds_by_half_a_place(n)
  if step <= last_place(n) {} else { finer(last_place(n), step, n) }
}
