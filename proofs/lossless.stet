// Why the sums and the product in src/error_free.stet lose nothing. Each is shown first for exact
// numbers that are rounded, and then for the code, which may also overflow.

import ../src/error_free { ordered_two_sum, two_product, two_sum }
import ./ieee {
  adds, compares, fuses, has_a_value, is_ieee, multiplies, signs, subtracts, true_product, units,
  value,
}
import ./multiples {
  apart, divides, divides_itself, divides_product, divides_sum, finer, is_power, powers_double,
  product_of_powers, quotient_of_powers, size, whole_count,
}
import ./rounding {
  fits, is_double, keeps_multiples, last_place, least, nearest, on_grid_of, rounded,
  rounds_by_half_a_place, rounds_to_a_double, stays,
}

// Whether the pair is `exact` rounded to a double, and just what that leaves out.
pub spec fn splits(pair: (F64, F64), exact: Int) -> Bool {
  pair.0.is_finite()
    and pair.1.is_finite()
    and value(pair.0) == rounded(exact)
    and value(pair.0) + value(pair.1) == exact
}

// What ordered_two_sum needs of its terms.
pub spec fn are_ordered(large: F64, small: F64) -> Bool {
  divides(last_place(value(small)), value(large))
}

pub proof fn negative_is_double(n: Int) {
  require is_double(n)
  claim is_double(-n)
}

// The error is no larger than b, and is on the grid of b's last place.
pub proof fn dekker(a: Int, b: Int) {
  require is_double(a), is_double(b), divides(last_place(b), a)
  claim is_double(a + b - rounded(a + b)) and is_double(rounded(a + b) - a)

  step = last_place(b)
  sum = rounded(a + b)
  keeps_multiples(step, a + b)
  divides_sum(step, sum, a)
  nearest(a + b, a)
  fits(step, a + b - sum)

  rounds_by_half_a_place(a + b)
  powers_double(step, last_place(a + b))
  powers_double(step, last_place(a))
  if last_place(a + b) > step and last_place(a) > step {
    finer(2 * step, last_place(a + b), sum)
    finer(2 * step, last_place(a), a)

    // `sum - a` is at most twice b, on a grid that's twice as coarse.
    fits(2 * step, sum - a)
  } else {
    powers_double(2 * step, last_place(a + b))
    apart(step, size(b), (1 << 53) * step)

    // The error is one step at most, and b has room for one more.
    fits(step, sum - a)
  }
}

proof fn knuth(a: Int, b: Int) {
  require is_double(a), is_double(b)

  spec sum = rounded(a + b)
  spec from_b = rounded(sum - a)
  claim is_double(sum - from_b) and is_double(a - (sum - from_b)) and is_double(b - from_b)
  claim is_double(a + b - sum)

  rounds_to_a_double(a + b)
  divides_itself(last_place(0))
  if size(a) >= size(b) {
    on_grid_of(b, a)
    dekker(a, b)
    stays(sum - a)
  } else {
    dekker(b, a)
    if size(a + b) <= size(a) {
      divides_sum(last_place(a), a, b)
      fits(last_place(a), a + b)
      stays(a + b)
    } else {
      error = a + b - sum
      negative_is_double(a)
      negative_is_double(error)
      sizes_keep_order(a + b, a)

      // from_b is `sum - a` rounded, and those terms are in order.
      dekker(sum, -a)
      negative_is_double(from_b - sum)
      negative_is_double(sum - a - from_b)
      nearest(a + b, b)

      // It's also `b - error` rounded, and so are those.
      dekker(b, -error)
      negative_is_double(from_b - b)
    }
  }
}

// Rounding doesn't carry a number's size past a double's.
pub proof fn sizes_keep_order(n: Int, double: Int) {
  require is_double(double)
  claim if size(n) <= size(double) { size(rounded(n)) <= size(double) }
  claim if size(n) >= size(double) { size(rounded(n)) >= size(double) }

  nearest(n, double)
  nearest(n, -double)
}

// A step overflows only if `small` is the larger, and then the error isn't finite.
pub proof fn ordered_sum_is_exact(large: F64, small: F64) {
  require is_ieee(), are_ordered(large, small), ordered_two_sum(large, small).1.is_finite()
  claim large.is_finite() and small.is_finite()
  claim splits(ordered_two_sum(large, small), value(large) + value(small))

  sum = large + small
  prove (sum - large).is_finite() and sum.is_finite() and large.is_finite() and small.is_finite()
  has_a_value(large)
  has_a_value(small)
  dekker(value(large), value(small))
  adds(large, small)
  subtracts(sum, large)
  stays(value(sum) - value(large))
  subtracts(small, sum - large)
  stays(value(large) + value(small) - value(sum))
}

pub proof fn larger_is_ordered(large: F64, small: F64) {
  require large.is_finite(), small.is_finite(), size(value(large)) >= size(value(small))
  claim are_ordered(large, small)

  has_a_value(large)
  on_grid_of(value(small), value(large))
}

pub proof fn sorted_sum_is_exact(large: F64, small: F64) {
  require is_ieee(), large.abs() >= small.abs(), (large + small).is_finite()
  claim splits(ordered_two_sum(large, small), value(large) + value(small))

  sum = large + small
  signs(large)
  signs(small)
  compares(large.abs(), small.abs())
  larger_is_ordered(large, small)

  // Neither later step overflows, as each is no larger than something finite.
  (a, b) = (value(large), value(small))
  has_a_value(large)
  has_a_value(small)
  adds(large, small)
  dekker(a, b)
  sizes_keep_order(a + b, a)
  nearest(a + b, a)
  subtracts(sum, large)
  stays(value(sum) - a)
  subtracts(small, sum - large)
  stays(a + b - value(sum))
}

// A step can overflow when an operand is the largest double, and then the error isn't finite.
pub proof fn sum_is_exact(a: F64, b: F64) {
  require is_ieee(), two_sum(a, b).1.is_finite()
  claim a.is_finite() and b.is_finite() and splits(two_sum(a, b), value(a) + value(b))

  sum = a + b
  from_b = sum - a
  from_a = sum - from_b
  prove (a - from_a).is_finite() and (b - from_b).is_finite()
  prove a.is_finite() and b.is_finite() and from_a.is_finite() and from_b.is_finite()
  prove sum.is_finite()
  has_a_value(a)
  has_a_value(b)
  knuth(value(a), value(b))
  adds(a, b)
  subtracts(sum, a)
  subtracts(sum, from_b)
  stays(value(sum) - value(from_b))
  subtracts(a, from_a)
  stays(value(a) - value(from_a))
  subtracts(b, from_b)
  stays(value(b) - value(from_b))
  adds(a - from_a, b - from_b)
  stays(value(a) + value(b) - value(sum))
}

// The last place of a double, as a count of 2^-1074.
pub spec fn unit_place(x: F64) -> Int { last_place(value(x)) / least() }

pub proof fn in_places(x: F64) {
  require x.is_finite()
  claim is_power(unit_place(x)) and unit_place(x) * least() == last_place(value(x))
  claim divides(unit_place(x), units(x)) and size(units(x)) <= ((1 << 53) - 1) * unit_place(x)

  step = last_place(value(x))
  has_a_value(x)
  finer(least(), step, step)
  whole_count(least(), step)
  quotient_of_powers(step, least())
  whole_count(step, value(x))
  prove units(x) == value(x) / step * unit_place(x)
  apart(unit_place(x), size(units(x)), (1 << 53) * unit_place(x))
}

pub proof fn product_of_sizes(a: Int, most_a: Int, b: Int, most_b: Int) {
  require size(a) <= most_a, size(b) <= most_b
  claim size(a * b) <= most_a * most_b
}

// The true product is under 2^106 steps, where a step is the product of the last places. So if it
// rounds to 2^-968 or more, a step is no finer than the smallest double.
pub proof fn product_is_exact(a: F64, b: F64) {
  require is_ieee(), (a * b).is_finite()
  require size(value(a * b)) >= 1 << (2148 - 968) or a == 0.0 or b == 0.0
  claim splits(two_product(a, b), true_product(a, b))

  exact = true_product(a, b)
  step = unit_place(a) * unit_place(b)
  multiplies(a, b)
  rounds_by_half_a_place(exact)
  prove is_double(exact - rounded(exact)) by {
    signs(a)
    signs(b)
    if a == 0.0 or b == 0.0 {
      prove exact == 0
    } else {
      in_places(a)
      in_places(b)
      product_of_powers(unit_place(a), unit_place(b))
      divides_product(unit_place(a), units(a), unit_place(b), units(b))
      product_of_sizes(
        units(a),
        ((1 << 53) - 1) * unit_place(a),
        units(b),
        ((1 << 53) - 1) * unit_place(b),
      )
      product_error_fits(step, exact)
    }
  }

  signs(a * b)
  fuses(a, b, -(a * b))
  stays(exact - rounded(exact))
}

proof fn product_error_fits(step: Int, exact: Int) {
  require is_power(step), divides(step, exact), size(exact) < (1 << 106) * step
  require size(rounded(exact)) >= (1 << 106) * least()
  claim is_double(exact - rounded(exact))

  powers_double(step, least())
  keeps_multiples(step, exact)
  fits(step, exact - rounded(exact))
}
