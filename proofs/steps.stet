// What's known after one step of a formula. These leave the rest of a proof to linear arithmetic.

import ../src/error_free { ordered_two_sum, two_sum }
import ./gaps { rounds_closely }
import ./ieee { adds, has_a_value, is_ieee, value }
import ./lossless {
  are_ordered, larger_is_ordered, ordered_sum_is_exact, sizes_keep_order, splits, sum_is_exact,
}
import ./multiples { apart, divides_itself, divides_sum, size }
import ./rounding {
  keeps_multiples, last_place, least, nearest, on_grid_of, rounded, rounds_by_half_a_place, stays,
  whole_leasts,
}

// What rounding `x + y` leaves out.
pub spec fn lost(x: F64, y: F64) -> Int { value(x) + value(y) - value(x + y) }

pub proof fn rounded_sum(x: F64, y: F64) {
  require is_ieee(), (x + y).is_finite()
  claim x.is_finite() and y.is_finite() and value(x + y) == rounded(value(x) + value(y))
  claim (1 << 53) * size(lost(x, y)) <= size(value(x + y))
  claim size(lost(x, y)) <= min(size(value(x)), size(value(y)))
  claim lost(x, y) == 0 or size(lost(x, y)) >= least()
  claim lost(x, y) == 0 or size(value(x) + value(y)) > min(size(value(x)), size(value(y)))

  prove x.is_finite() and y.is_finite()

  (a, b) = (value(x), value(y))
  has_a_value(x)
  has_a_value(y)
  adds(x, y)
  whole_leasts(a)
  whole_leasts(b)
  divides_sum(least(), a, b)
  rounds_closely(a + b)
  divides_itself(least())
  apart(least(), lost(x, y), 0)
  nearest(a + b, a)
  nearest(a + b, b)
  if size(a + b) <= min(size(a), size(b)) {
    on_grid_of(a + b, a)
    on_grid_of(a + b, b)
    divides_sum(last_place(a + b), a, b)
    stays(a + b)
  }
}

pub proof fn split_sum(x: F64, y: F64) {
  require is_ieee(), two_sum(x, y).1.is_finite()

  spec error = value(two_sum(x, y).1)
  claim x.is_finite() and y.is_finite() and splits(two_sum(x, y), value(x) + value(y))
  claim (1 << 53) * size(error) <= size(value(x + y))
  claim size(error) <= min(size(value(x)), size(value(y)))

  sum_is_exact(x, y)
  rounded_sum(x, y)
}

pub proof fn split_ordered_sum(x: F64, y: F64) {
  require is_ieee(), are_ordered(x, y), ordered_two_sum(x, y).1.is_finite()
  claim x.is_finite() and y.is_finite() and splits(ordered_two_sum(x, y), value(x) + value(y))
  claim (1 << 53) * size(value(ordered_two_sum(x, y).1)) <= size(value(x + y))

  ordered_sum_is_exact(x, y)
  rounded_sum(x, y)
}

// However much a sum cancels, it's still in order before anything that's well below its terms.
pub proof fn sum_is_ordered(x: F64, y: F64, next: F64) {
  require is_ieee(), (x + y).is_finite(), next.is_finite()
  require 2 * size(value(next)) <= max(size(value(x)), size(value(y)))
  claim are_ordered(x + y, next)

  rounded_sum(x, y)
  has_a_value(x)
  has_a_value(y)
  has_a_value(next)
  if size(value(next)) <= min(size(value(x)), size(value(y))) {
    on_grid_of(value(next), value(x))
    on_grid_of(value(next), value(y))
    divides_sum(last_place(value(next)), value(x), value(y))
    keeps_multiples(last_place(value(next)), value(x) + value(y))
  } else {
    sizes_keep_order(value(x) + value(y), value(next))
    larger_is_ordered(x + y, next)
  }
}

// Rounding changes any number by 2^-53 of itself at most, or else by half the smallest double.
pub proof fn rounds_slightly(n: Int) {
  claim (1 << 53) * size(rounded(n) - n) <= max(size(n), (1 << 52) * least())
  claim size(rounded(n) - n) <= size(n)

  rounds_by_half_a_place(n)
  divides_itself(last_place(0))
  nearest(n, 0)
}
