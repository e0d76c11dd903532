// The steps of src/expansion.stet's exact sum, one at a time.

import ../src/error_free { ordered_two_sum, two_sum }
import ../src/expansion { is_halfway }
import ./form_tests { halfway_test_is_right }
import ./gaps { gap, half_gap, have_one_sign, rounds_within_gap }
import ./ieee { compares, has_a_value, is_ieee, signs, value }
import ./lossless { ordered_sum_is_exact, sorted_sum_is_exact, splits, sum_is_exact }
import ./multiples {
  apart, divides, divides_itself, divides_negative, finer, is_power, powers_double, shifted_power,
  size, twice_a_power,
}
import ./rounding {
  keeps_multiples, last_place, least, nearest, rounded, rounds_by_half_a_place, whole_leasts,
}

// The least power of two that's above n's size.
pub spec fn ceiling(n: Int) -> Int {
  opaque

  decreases size(n)
  claim is_power(result) and size(n) < result <= max(2 * size(n), 1)

  if n == 0 {
    proof shifted_power(0)
    return 1
  }

  proof twice_a_power(ceiling(size(n) / 2))
  2 * ceiling(size(n) / 2)
}

// Whether all of `low`'s bits are below all of `high`'s.
pub spec fn is_under(low: F64, high: F64) -> Bool { divides(ceiling(value(low)), value(high)) }

pub spec fn are_finite(parts: [F64], count: Int) -> Bool {
  require count <= parts.size

  every i in 0..count { parts[i].is_finite() }
}

// Whether none of the first `count` parts is zero, and each is under the next.
pub spec fn are_stacked(parts: [F64], count: Int) -> Bool {
  require count <= parts.size

  (every i in 0..count { parts[i] != 0.0 })
    and every i in 1..count { is_under(parts[i - 1], parts[i]) }
}

pub spec fn sum_of_first(parts: [F64], count: Int) -> Int {
  require count <= parts.size

  if count <= 0 { 0 } else { sum_of_first(parts, count - 1) + value(parts[count - 1]) }
}

pub proof fn same_first(a: [F64], b: [F64], count: Int) {
  require count <= a.size, count <= b.size, every i in 0..count { identical(a[i], b[i]) }
  claim sum_of_first(a, count) == sum_of_first(b, count)

  if count > 0 { same_first(a, b, count - 1) }
}

// The top part outweighs all the others.
proof fn top_decides(parts: [F64], count: Int) {
  require 1 <= count <= parts.size, are_finite(parts, count), are_stacked(parts, count)

  spec top = value(parts[count - 1])
  spec whole = sum_of_first(parts, count)
  claim size(whole) < ceiling(top) and have_one_sign(whole, top)

  signs(parts[count - 1])
  if count > 1 {
    step = ceiling(value(parts[count - 2]))
    top_decides(parts, count - 1)
    apart(step, top, 0)
    finer(step, ceiling(top), ceiling(top))
    apart(step, size(top), ceiling(top))
  }
}

// What's under both terms of a sum is under the sum and its error.
proof fn stays_under(low: F64, a: F64, b: F64, pair: (F64, F64)) {
  require is_under(low, a), is_under(low, b), splits(pair, value(a) + value(b))
  claim is_under(low, pair.0) and is_under(low, pair.1)

  step = ceiling(value(low))
  keeps_multiples(step, value(a) + value(b))
}

proof fn smaller_is_under(smaller: F64, low: F64, high: F64) {
  require is_under(low, high), size(value(smaller)) <= size(value(low))
  claim is_under(smaller, high)

  powers_double(ceiling(value(smaller)), ceiling(value(low)))
  finer(ceiling(value(smaller)), ceiling(value(low)), value(high))
}

proof fn under_is_smaller(low: F64, high: F64) {
  require is_under(low, high), high.is_finite(), high != 0.0
  claim size(value(low)) < size(value(high))

  signs(high)
  apart(ceiling(value(low)), value(high), 0)
}

proof fn error_is_under(carry: F64, part: F64) {
  spec pair = two_sum(carry, part)

  require is_ieee(), pair.1.is_finite()

  claim splits(pair, value(carry) + value(part)) and carry.is_finite() and part.is_finite()
  claim is_under(pair.1, pair.0) and size(value(pair.1)) <= size(value(part))
  claim (pair.1 == 0.0) == (value(pair.1) == 0)

  exact = value(carry) + value(part)
  sum_is_exact(carry, part)
  signs(pair.1)
  has_a_value(carry)
  nearest(exact, value(carry))
  rounds_by_half_a_place(exact)
  finer(ceiling(value(pair.1)), last_place(exact), value(pair.0))
}

// One pass of Expansion.add, which has kept some parts and now adds the carry to part i.
pub proof fn carry_step(carry: F64, parts: [F64], kept: Int, i: Int) {
  require is_ieee(), 0 <= kept <= i < parts.size, two_sum(carry, parts[i]).1.is_finite()

  spec pair = two_sum(carry, parts[i])
  spec (sum, error) = (pair.0, pair.1)
  spec is_under_next = i + 1 < parts.size and is_under(parts[i], parts[i + 1])
  claim splits((sum, error), value(carry) + value(parts[i])) and is_under(error, sum)
  claim carry.is_finite() and parts[i].is_finite() and (error == 0.0) == (value(error) == 0)
  claim if is_under_next { is_under(error, parts[i + 1]) }
  claim if kept > 0 and is_under(parts[kept - 1], carry) and is_under(parts[kept - 1], parts[i]) {
    is_under(parts[kept - 1], sum)
      and is_under(parts[kept - 1], error)
      and (not is_under_next or parts[i] == 0.0 or is_under(parts[kept - 1], parts[i + 1]))
  }

  error_is_under(carry, parts[i])
  if is_under_next { smaller_is_under(error, parts[i], parts[i + 1]) }
  if kept > 0 and is_under(parts[kept - 1], carry) and is_under(parts[kept - 1], parts[i]) {
    stays_under(parts[kept - 1], carry, parts[i], (sum, error))
    if is_under_next and parts[i] != 0.0 { under_is_smaller(parts[kept - 1], parts[i]) }
  }
}

proof fn top_sum_is_exact(taken: F64, part: F64) {
  spec pair = ordered_two_sum(taken, part)

  require is_ieee(), taken.is_finite(), part.is_finite(), is_under(part, taken)
  require pair.0.is_finite() or pair.1 == 0.0

  claim splits(pair, value(taken) + value(part)) and (pair.1 == 0.0) == (value(pair.1) == 0)

  signs(taken)
  signs(part)
  if taken == 0.0 {
    prove pair.1 == 0.0
    divides_itself(last_place(value(part)))
    ordered_sum_is_exact(taken, part)
  } else {
    under_is_smaller(part, taken)
    compares(taken.abs(), part.abs())
    sorted_sum_is_exact(taken, part)
  }

  signs(pair.1)
}

// `lower` is the sum of the parts that are left, of which `next` is the top one.
proof fn lower_parts_break_ties(sum: F64, error: F64, next: F64, lower: Int) {
  require is_ieee(), splits((sum, error), value(sum) + value(error)), error != 0.0
  require next.is_finite(), next != 0.0, is_under(next, error)
  require size(lower) < ceiling(value(next)), have_one_sign(lower, value(next))

  spec whole = value(sum) + value(error) + lower
  claim if (next < 0.0) == (error < 0.0) and is_halfway(sum, error) {
    value(sum + 2.0 * error) == rounded(whole)
      and value(sum + 2.0 * error) == value(sum) + 2 * value(error)
      and is_under(next, -error)
  } else {
    value(sum) == rounded(whole)
  }

  (s, e, step) = (value(sum), value(error), ceiling(value(next)))
  has_a_value(sum)
  has_a_value(error)
  signs(error)
  signs(next)
  halfway_test_is_right(sum, error)
  divides_itself(step)
  divides_negative(step, e)
  apart(step, e, 0)
  whole_leasts(e)
  half_gap(s, e)
  half = gap(s, e) / 2
  finer(step, half, half)
  apart(step, size(e), half)
  rounds_within_gap(s, e + lower)
}

// One pass of Expansion.remove_nearest, which adds the top part to those that it has taken.
pub proof fn taking_step(taken: F64, parts: [F64], top: Int) {
  require is_ieee(), 0 <= top < parts.size, are_finite(parts, top + 1), are_stacked(parts, top + 1)

  spec pair = ordered_two_sum(taken, parts[top])
  spec (sum, error) = (pair.0, pair.1)
  spec whole = value(taken) + sum_of_first(parts, top + 1)

  require taken.is_finite(), is_under(parts[top], taken), sum.is_finite() or error == 0.0

  claim sum.is_finite() and error.is_finite() and value(-error) == -value(error)
  claim value(sum) + value(error) + sum_of_first(parts, top) == whole
  claim top == 0 or (is_under(parts[top - 1], sum) and is_under(parts[top - 1], error))
  claim if error == 0.0 {
    value(error) == 0
  } else if top > 0 and (parts[top - 1] < 0.0) == (error < 0.0) and is_halfway(sum, error) {
    value(sum + 2.0 * error) == rounded(whole)
      and rounded(whole) == value(sum) + 2 * value(error)
      and is_under(parts[top - 1], -error)
  } else {
    value(sum) == rounded(whole)
  }

  top_sum_is_exact(taken, parts[top])
  signs(error)
  if top > 0 {
    under_is_smaller(parts[top - 1], parts[top])
    stays_under(parts[top - 1], taken, parts[top], (sum, error))
    top_decides(parts, top)
    if error != 0.0 {
      lower_parts_break_ties(sum, error, parts[top - 1], sum_of_first(parts, top))
    }
  }
}

pub proof fn sum_is_whole(parts: [F64], count: Int) {
  require count <= parts.size, are_finite(parts, count)
  claim divides(least(), sum_of_first(parts, count))

  if count > 0 { sum_is_whole(parts, count - 1) }
}
