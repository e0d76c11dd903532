// What's known after one step of a formula. These leave the rest of a proof to linear arithmetic.

import ../src/error_free { ordered_two_sum, two_sum }
import ./gaps { rounds_closely }
import ./ieee { adds, has_a_value, is_ieee, limit, subtracts, value }
import ./lossless {
  are_ordered, larger_is_ordered, ordered_sum_is_exact, sizes_keep_order, splits, sum_is_exact,
}
import ./multiples { divides_sum, size }
import ./normal_form { is_normal_form, total, word_follows }
import ./rounding { keeps_multiples, last_place, least, nearest, on_grid_of, rounded, stays }

// What rounding `x + y` leaves out.
pub spec fn lost(x: F64, y: F64) -> Int { value(x) + value(y) - value(x + y) }

pub proof fn rounded_sum(x: F64, y: F64) {
  require is_ieee(), (x + y).is_finite()
  claim x.is_finite() and y.is_finite() and value(x + y) == rounded(value(x) + value(y))
  claim (1 << 53) * size(lost(x, y)) <= size(value(x + y))
  claim size(lost(x, y)) <= min(size(value(x)), size(value(y)))
  claim lost(x, y) == 0 or size(lost(x, y)) >= least()
  claim lost(x, y) == 0 or size(value(x) + value(y)) > min(size(value(x)), size(value(y)))

  (a, b) = (value(x), value(y))
  has_a_value(x)
  has_a_value(y)
  adds(x, y)
  rounds_closely(a + b)
  nearest(a + b, a)
  nearest(a + b, b)
  if size(a + b) <= min(size(a), size(b)) {
    on_grid_of(a + b, a)
    on_grid_of(a + b, b)
    stays(a + b)
  }
}

pub proof fn split_sum(x: F64, y: F64) {
  require is_ieee(), two_sum(x, y).1.is_finite()

  spec error = value(two_sum(x, y).1)
  claim x.is_finite() and y.is_finite() and splits(two_sum(x, y), value(x) + value(y))
  claim (1 << 53) * size(error) <= size(value(x + y))
  claim size(error) <= min(size(value(x)), size(value(y)))

  sum_is_exact(x, y)
  rounded_sum(x, y)
}

pub proof fn split_ordered_sum(x: F64, y: F64) {
  require is_ieee(), are_ordered(x, y), ordered_two_sum(x, y).1.is_finite()
  claim x.is_finite() and y.is_finite() and splits(ordered_two_sum(x, y), value(x) + value(y))
  claim (1 << 53) * size(value(ordered_two_sum(x, y).1)) <= size(value(x + y))

  ordered_sum_is_exact(x, y)
  rounded_sum(x, y)
}

// However much a sum cancels, it's still in order before anything that's well below its terms.
pub proof fn sum_is_ordered(x: F64, y: F64, next: F64) {
  require is_ieee(), (x + y).is_finite(), next.is_finite()
  require 2 * size(value(next)) <= max(size(value(x)), size(value(y)))
  claim are_ordered(x + y, next)

  rounded_sum(x, y)
  has_a_value(x)
  has_a_value(y)
  has_a_value(next)
  if size(value(next)) <= min(size(value(x)), size(value(y))) {
    on_grid_of(value(next), value(x))
    on_grid_of(value(next), value(y))
    keeps_multiples(last_place(value(next)), value(x) + value(y))
  } else {
    sizes_keep_order(value(x) + value(y), value(next))
    larger_is_ordered(x + y, next)
  }
}

// Rounding changes any number by 2^-53 of itself at most, or else by half the smallest double.
pub proof fn rounds_slightly(n: Int) {
  claim (1 << 53) * size(rounded(n) - n) <= max(size(n), (1 << 52) * least())
  claim size(rounded(n) - n) <= size(n)
}

// A double's size. In a long formula, the prover does better if it can't split these by sign.
pub spec fn sized(x: F64) -> Int {
  opaque

  claim result >= 0

  size(value(x))
}

pub proof fn sum_sizes(x: F64, y: F64) {
  require is_ieee(), two_sum(x, y).1.is_finite()

  spec (sum, error) = (x + y, two_sum(x, y).1)
  claim x.is_finite() and y.is_finite() and sum.is_finite()
  claim value(sum) + value(error) == value(x) + value(y)
  claim (1 << 53) * sized(error) <= sized(sum) <= sized(x) + sized(y) + sized(error)
  claim sized(error) <= sized(x) <= sized(sum) + sized(error) + sized(y)
  claim sized(error) <= sized(y) <= sized(sum) + sized(error) + sized(x)

  split_sum(x, y)
}

pub proof fn word_sizes(words: [F64; 4]) {
  require is_normal_form(words)
  claim words[0].is_finite() and words[1].is_finite()
  claim words[2].is_finite() and words[3].is_finite()
  claim total(words, 0) == value(words[0]) + value(words[1]) + value(words[2]) + value(words[3])
  claim (1 << 53) * sized(words[1]) <= sized(words[0])
  claim (1 << 53) * sized(words[2]) <= sized(words[1])
  claim (1 << 53) * sized(words[3]) <= sized(words[2])

  word_follows(words, 1)
  word_follows(words, 2)
  word_follows(words, 3)
}

// On the grid of `next`'s last place lie the sum and error of two terms that are on it, and any of
// the four that's as large as `next`.
pub proof fn on_grid(x: F64, y: F64, next: F64) {
  require is_ieee(), two_sum(x, y).1.is_finite()

  spec (sum, error) = (x + y, two_sum(x, y).1)
  claim if are_ordered(x, next) and are_ordered(y, next) {
    are_ordered(sum, next) and are_ordered(error, next)
  }

  claim sized(x) < sized(next) or are_ordered(x, next)
  claim sized(y) < sized(next) or are_ordered(y, next)
  claim sized(sum) < sized(next) or are_ordered(sum, next)
  claim sized(error) < sized(next) or are_ordered(error, next)

  sum_is_exact(x, y)
  smaller_or_ordered(x, next)
}

pub proof fn smaller_or_ordered(x: F64, next: F64) {
  require x.is_finite()
  claim sized(x) < sized(next) or are_ordered(x, next)

  has_a_value(x)
  if size(value(x)) >= size(value(next)) { on_grid_of(value(next), value(x)) }
}

pub proof fn pair_is_ordered(x: F64, y: F64, pair: (F64, F64), next: F64) {
  require are_ordered(x, next), are_ordered(y, next), splits(pair, value(x) + value(y))
  claim are_ordered(pair.0, next) and are_ordered(pair.1, next)

  step = last_place(value(next))
  divides_sum(step, value(x), value(y))
  keeps_multiples(step, value(x) + value(y))
}

pub proof fn rounded_sum_sizes(x: F64, y: F64) {
  require is_ieee(), (x + y).is_finite()
  claim x.is_finite() and y.is_finite()
  claim (1 << 53) * size(lost(x, y)) <= sized(x + y) <= sized(x) + sized(y) + size(lost(x, y))
  claim lost(x, y) == 0 or size(lost(x, y)) >= least()

  rounded_sum(x, y)
}

// Knuth's sum only overflows on the way near the top of the range.
pub proof fn small_sum_has_an_error(x: F64, y: F64) {
  require is_ieee(), (x + y).is_finite(), (1 << 10) * sized(x + y) < limit()
  claim two_sum(x, y).1.is_finite()

  sum = x + y
  from_b = sum - x
  from_a = sum - from_b
  rounded_sum(x, y)
  has_a_value(x)
  has_a_value(y)
  if lost(x, y) == 0 {
    subtracts(sum, x)
    subtracts(sum, from_b)
    stays(0)
    subtracts(x, from_a)
    subtracts(y, from_b)
    adds(x - from_a, y - from_b)
  } else {
    small_difference(sum, x)
    small_difference(sum, from_b)
    small_difference(x, from_a)
    small_difference(y, from_b)
    small_difference(x - from_a, y - from_b)
  }
}

proof fn small_difference(x: F64, y: F64) {
  require is_ieee(), x.is_finite(), y.is_finite(), 2 * (sized(x) + sized(y)) < limit()
  claim (x - y).is_finite() and sized(x - y) <= 2 * (sized(x) + sized(y))
  claim (x + y).is_finite()

  adds(x, y)
  subtracts(x, y)
}
