// The formulas in src/double_words.stet.

import ../src/double_words { Words, is_normal, sum }
import ../src/error_free { ordered_two_sum, two_sum }
import ./form_tests { either_sign_is_normal, short_test_is_right, sum_is_unchanged }
import ./ieee { compares, has_a_value, is_ieee, limit, signs, subtracts, value }
import ./lossless { are_ordered, dekker, ordered_sum_is_exact, sorted_sum_is_exact, splits }
import ./multiples { divides_sum, finer, powers_double, product_of_powers, size }
import ./normal_form { is_normal_form, is_within, total, two_words, word_follows }
import ./rounding { last_place, nearest, rounds_by_half_a_place, rounds_to_a_double, stays }
import ./steps { lost, rounded_sum, rounds_slightly, split_ordered_sum, split_sum, sum_is_ordered }

// Whether one more ordered sum puts the words in normal form, unless it overflows.
pub spec fn can_settle(words: Words) -> Bool {
  pair = ordered_two_sum(words[0], words[1])
  not pair.0.is_finite()
    or (splits(pair, value(words[0]) + value(words[1])) and is_normal([pair.0, pair.1]))
}

pub proof fn ordered_words_settle(high: F64, low: F64) {
  require is_ieee()
  require not (high + low).is_finite()
    or size(value(low)) <= size(value(high))
    or (are_ordered(high, low) and 2 * size(value(low)) < limit())
  claim can_settle([high, low])

  (total, error) = ordered_two_sum(high, low)
  if total.is_finite() {
    rounded_sum(high, low)
    if size(value(low)) <= size(value(high)) {
      signs(high)
      signs(low)
      compares(high.abs(), low.abs())
      sorted_sum_is_exact(high, low)
    } else {
      has_a_value(high)
      has_a_value(low)
      dekker(value(high), value(low))
      subtracts(total, high)
      stays(value(total) - value(high))
      subtracts(low, total - high)
      stays(lost(high, low))
      ordered_sum_is_exact(high, low)
    }

    sum_is_unchanged(total, error)
  }
}

// Terms that are out of order spoil the error, but leave it far below the sum.
pub proof fn settled_words_settle(x: F64, y: F64) {
  require is_ieee()
  claim can_settle([x + y, ordered_two_sum(x, y).1])

  (total, error) = ordered_two_sum(x, y)
  if (total + error).is_finite() {
    prove total.is_finite() and error.is_finite() and (total - x).is_finite()
    rounded_sum(x, y)
    has_a_value(y)
    subtracts(total, x)
    nearest(value(total) - value(x), value(y))
    subtracts(y, total - x)
    rounds_slightly(value(y) - value(total - x))
  }

  ordered_words_settle(total, error)
}

// A sum that rounds has a last place that's above one term's, and at least half the other's.
proof fn rounded_sum_is_coarse(x: F64, y: F64) {
  require is_ieee(), (x + y).is_finite(), lost(x, y) != 0

  spec (p, q) = (last_place(value(x)), last_place(value(y)))
  spec place = last_place(value(x) + value(y))
  claim 2 * min(p, q) <= place and max(p, q) <= 2 * place
  claim 2 * size(lost(x, y)) <= place and (1 << 52) * place <= size(value(x + y))

  (a, b) = (value(x), value(y))
  rounded_sum(x, y)
  has_a_value(x)
  has_a_value(y)
  rounds_by_half_a_place(a + b)
  rounds_to_a_double(a + b)
  if place <= min(p, q) {
    finer(place, p, a)
    divides_sum(place, a, b)
    stays(a + b)
  }

  powers_double(min(p, q), place)
  powers_double(max(p, q), 2 * place)
}

// The first words' error and the second words' sum are under two of the first sum's last places.
proof fn middle_is_close(a: Words, b: Words) {
  spec (high_error, low) = (two_sum(a[0], b[0]).1, a[1] + b[1])

  require is_ieee(), is_normal_form(a), is_normal_form(b), (high_error + low).is_finite()
  require value(high_error) != 0

  claim (1 << 105) * size(lost(high_error, low)) <= size(value(a[0] + b[0]))
  claim (1 << 51) * size(value(low)) <= size(value(a[0] + b[0]))

  place = last_place(value(a[0]) + value(b[0]))
  middle = value(high_error) + value(low)
  word_follows(a, 1)
  word_follows(b, 1)
  rounded_sum(high_error, low)
  split_sum(a[0], b[0])
  rounded_sum(a[1], b[1])
  rounded_sum_is_coarse(a[0], b[0])
  if lost(high_error, low) != 0 {
    rounded_sum_is_coarse(high_error, low)
    product_of_powers(1 << 52, last_place(middle))
    powers_double((1 << 52) * last_place(middle), place)
  }
}

pub proof fn short_sum_is_close(a: Words, b: Words) {
  spec words = sum(a, b)

  require is_ieee(), is_normal(a) or a[0].is_nan(), is_normal(b) or b[0].is_nan()

  claim can_settle(words)
  claim if (words[0] + words[1]).is_finite() {
    is_normal(b) and is_within(value(words[0]) + value(words[1]), total(a, 0) + total(b, 0), 104)
  }

  if (words[0] + words[1]).is_finite() {
    (high, high_error) = two_sum(a[0], b[0])
    (low, low_error) = two_sum(a[1], b[1])
    middle = high_error + low
    (first, error) = ordered_two_sum(high, middle)
    prove words[1].is_finite() and error.is_finite() and middle.is_finite()
    rounded_sum(error, low_error)
    rounded_sum(high_error, low)
    split_sum(a[0], b[0])
    split_sum(a[1], b[1])
    short_test_is_right(a)
    short_test_is_right(b)
    word_follows(a, 1)
    word_follows(b, 1)
    two_words(a)
    two_words(b)
    sum_is_ordered(a[0], b[0], middle)
    split_ordered_sum(high, middle)
    rounded_sum(high, middle)
    if value(high_error) != 0 { middle_is_close(a, b) }
    sum_is_ordered(high, middle, words[1])
    has_a_value(low)

    exact = total(a, 0) + total(b, 0)
    (first_loss, last_loss) = (lost(high_error, low), lost(error, low_error))
    prove value(words[0]) + value(words[1]) == exact - first_loss - last_loss
    prove exact == value(first) + value(error) + value(low_error) + first_loss
    if value(high_error) != 0 {
      prove (1 << 105) * size(first_loss) <= size(value(high))
      prove 10 * size(value(high)) <= 11 * size(value(first))
      prove (1 << 100) * size(value(low_error)) <= size(value(first))
      prove (1 << 106) * size(last_loss) * 10 <= 11 * size(value(first))
    } else if value(error) != 0 {
      prove first_loss == 0 and 10 * size(value(low)) <= 21 * size(value(first))
      prove (1 << 106) * size(last_loss) * 10 <= 32 * size(value(first))
    } else {
      prove first_loss == 0 and last_loss == 0
    }
  }

  ordered_words_settle(words[0], words[1])
}

pub proof fn short_difference_is_close(a: Words, b: Words) {
  spec words = sum(a, [-b[0], -b[1]])

  require is_ieee(), is_normal(a) or a[0].is_nan(), is_normal(b) or b[0].is_nan()

  claim can_settle(words)
  claim if (words[0] + words[1]).is_finite() {
    is_within(value(words[0]) + value(words[1]), total(a, 0) - total(b, 0), 104)
  }

  either_sign_is_normal(b, 1.0)
  short_sum_is_close(a, [-b[0], -b[1]])
  if is_normal([-b[0], -b[1]]) {
    signs(b[0])
    signs(b[1])
  }
}
