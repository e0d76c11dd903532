// The code tests for normal form with a few roundings. This shows that those tests are right.

import ../src/double_words
import ../src/expansion {
  is_clearly_normal, is_halfway, is_nearest, is_normal, is_short_of_halfway, just_over_one,
  just_under_one,
}
import ./gaps {
  gap, neighbor, power_is_double, rounds_closely, rounds_within_gap, tie_is_finite, toward,
}
import ./ieee {
  adds, compares, fuses, has_a_value, is_ieee, limit, multiplies, signs, subtracts, true_product,
  value,
}
import ./lossless { sizes_keep_order }
import ./multiples {
  apart, divides, divides_itself, divides_product, is_power, powers_double, product_of_powers, size,
}
import ./normal_form { four_words, is_normal_form, total }
import ./rounding {
  fits, is_double, last_place, least, on_grid_of, rounded, rounds_evenly, rounds_to_a_double, stays,
  whole_leasts,
}

proof fn factors(x: F64) {
  claim (1 << 52) * true_product(x, just_over_one) == ((1 << 52) + 1) * value(x)
  claim (1 << 53) * true_product(x, just_under_one) == ((1 << 53) - 1) * value(x)
  claim true_product(2.0, x) == 2 * value(x)
}

pub proof fn sum_is_unchanged(word: F64, next: F64) {
  require is_ieee(), word.is_finite()
  claim (word + next == word)
    == (next.is_finite() and rounded(value(word) + value(next)) == value(word))

  if next.is_finite() {
    has_a_value(word)
    adds(word, next)
    if (word + next).is_finite() { compares(word + next, word) }
  }
}

proof fn fused_sum_is_unchanged(word: F64, next: F64, factor: F64) {
  require is_ieee(), word.is_finite(), factor.is_finite()
  claim (next.mul_add(factor, word) == word)
    == (next.is_finite() and rounded(value(word) + true_product(next, factor)) == value(word))

  has_a_value(word)
  fuses(next, factor, word)
  if next.mul_add(factor, word).is_finite() { compares(next.mul_add(factor, word), word) }
}

// If adding `far` changes nothing, then nor does adding less.
pub proof fn between(word: Int, near: Int, far: Int) {
  require is_double(word), rounded(word + far) == word, 0 <= near <= far or far <= near <= 0
  claim rounded(word + near) == word

  rounds_within_gap(word, near)
  rounds_within_gap(word, far)
}

pub proof fn doubles_exactly(x: F64) {
  require is_ieee(), x.is_finite(), 2 * size(value(x)) < limit()
  claim (2.0 * x).is_finite() and value(2.0 * x) == 2 * value(x)

  step = last_place(value(x))
  factors(x)
  has_a_value(x)
  divides_product(2, 2, step, value(x))
  fits(2 * step, 2 * value(x))
  stays(2 * value(x))
  multiplies(2.0, x)
}

pub proof fn halfway_test_is_right(word: F64, error: F64) {
  require is_ieee(), word.is_finite(), error.is_finite(), value(error) != 0
  require rounded(value(word) + value(error)) == value(word)
  claim is_halfway(word, error) == (2 * size(value(error)) == gap(value(word), value(error)))
  claim if is_halfway(word, error) {
    (word + 2.0 * error).is_finite() and value(word + 2.0 * error) == value(word) + 2 * value(error)
  }

  (w, e) = (value(word), value(error))
  other = word + 2.0 * error
  has_a_value(word)
  neighbor(w, e)
  rounds_within_gap(w, e)
  doubles_exactly(error)
  adds(word, 2.0 * error)
  rounds_within_gap(w, 2 * e)
  if 2 * size(e) == gap(w, e) {
    tie_is_finite(word, e)
    stays(w + 2 * e)
  }

  if other.is_finite() {
    subtracts(other, word)
    power_is_double(gap(w, e))
    stays(toward(e, gap(w, e)))
    stays(0)
    if (other - word).is_finite() { compares(other - word, 2.0 * error) }
  }
}

// `rest` is all that comes after `word`, and `next` is the double that's nearest to it.
pub proof fn short_of_halfway_is_sound(word: F64, next: F64, rest: Int) {
  require is_ieee(), word.is_finite(), is_short_of_halfway(word, next)
  require divides(least(), rest), value(next) == rounded(rest)
  claim rounded(value(word) + rest) == value(word)

  fused_sum_is_unchanged(word, next, just_over_one)
  has_a_value(word)
  rounds_closely(rest)
  between(value(word), rest, true_product(next, just_over_one))
}

// A rest that reaches past halfway is rounded to halfway at least, and then what that leaves out
// has its sign, or it's rounded to a whole place beyond.
proof fn past_halfway(word: Int, rest: Int) {
  require is_double(word), divides(least(), rest), rounded(word + rest) != word

  spec next = rounded(rest)
  claim 2 * size(next) >= gap(word, rest)
  claim (1 << 53) * size(next) >= ((1 << 52) + 1) * gap(word, rest)
    or (2 * size(next) == gap(word, rest) and size(rest) >= size(next))

  width = gap(word, rest)
  rounds_within_gap(word, rest)
  rounds_to_a_double(rest)
  whole_leasts(next)
  if width > least() {
    half = width / 2
    prove width == 2 * half and is_power(half)
    power_is_double(half)
    sizes_keep_order(rest, half)
    on_grid_of(half, next)
    apart(last_place(half), next, half)
    apart(last_place(half), next, -half)
    prove (1 << 52) * last_place(half) >= half by {
      product_of_powers(1 << 53, last_place(half))
      powers_double(half, (1 << 53) * last_place(half))
    }
  }
}

pub proof fn nearest_test_is_right(word: F64, next: F64, after: F64, rest: Int) {
  require is_ieee(), word.is_finite(), next.is_finite(), after.is_finite(), divides(least(), rest)
  require value(next) == rounded(rest), value(after) == rounded(rest - value(next))
  claim is_nearest(word, next, after) == (rounded(value(word) + rest) == value(word))

  (w, n) = (value(word), value(next))
  has_a_value(word)
  signs(next)
  signs(after)
  rounds_closely(rest)
  rounds_closely(rest - n)
  sum_is_unchanged(word, next)
  rounds_within_gap(w, rest)
  rounds_within_gap(w, n)
  if rounded(w + rest) != w { past_halfway(w, rest) }

  if is_short_of_halfway(word, next) {
    short_of_halfway_is_sound(word, next, rest)
  } else if after != 0.0 and (after < 0.0) != (next < 0.0) {
    factors(next)
    fused_sum_is_unchanged(word, next, just_under_one)
    rounds_within_gap(w, true_product(next, just_under_one))
  } else if after != 0.0 and word + next == word {
    halfway_test_is_right(word, next)
  }
}

proof fn next_is_finite(word: F64, next: F64, after: F64) {
  require is_ieee(), word.is_finite(), is_nearest(word, next, after)
  claim next.is_finite()

  fuses(next, just_over_one, word)
}

pub proof fn short_test_is_right(words: [F64; 2]) {
  require is_ieee()
  claim double_words.is_normal(words) == is_normal_form(words)
  claim is_normal(words) == is_normal_form(words)

  [w0, w1] = words
  prove total(words, 1) == value(w1) and total(words, 0) == value(w0) + value(w1)
  if w0.is_finite() { sum_is_unchanged(w0, w1) }
  if w1.is_finite() { has_a_value(w1) }
}

proof fn times_sign(sign: F64, x: F64) {
  require is_ieee(), x.is_finite(), sign.abs() == 1.0
  claim (sign * x).is_finite() and value(sign * x) == if sign < 0.0 { -value(x) } else { value(x) }

  signs(sign)
  compares(sign.abs(), 1.0)
  prove true_product(sign, x) == if sign < 0.0 { -value(x) } else { value(x) }
  has_a_value(x)
  rounds_evenly(value(x))
  multiplies(sign, x)
}

pub proof fn either_sign_is_normal(words: [F64; 2], sign: F64) {
  require is_ieee(), sign.abs() == 1.0

  spec (w0, w1) = (words[0], words[1])
  claim if double_words.is_normal(words) {
    double_words.is_normal([-w0, -w1]) and double_words.is_normal([sign * w0, sign * w1])
  }

  if double_words.is_normal(words) {
    sum_is_unchanged(w0, w1)
    rounds_evenly(value(w0) + value(w1))
    signs(w0)
    signs(w1)
    sum_is_unchanged(-w0, -w1)
    times_sign(sign, w0)
    times_sign(sign, w1)
    sum_is_unchanged(sign * w0, sign * w1)
  }
}

pub proof fn long_test_is_right(words: [F64; 4]) {
  require is_ieee()
  claim is_normal(words) == is_normal_form(words)

  [w0, w1, w2, w3] = words
  prove is_normal(words)
    == (w0.is_finite() and is_nearest(w0, w1, w2) and is_nearest(w1, w2, w3) and w2 + w3 == w2)
  four_words(words)
  if is_normal(words) {
    next_is_finite(w0, w1, w2)
    next_is_finite(w1, w2, w3)
  }

  if w0.is_finite() and w1.is_finite() and w2.is_finite() and w3.is_finite() {
    has_a_value(w3)
    sum_is_unchanged(w2, w3)
    if w2 + w3 == w2 {
      nearest_test_is_right(w1, w2, w3, total(words, 2))
      if is_nearest(w1, w2, w3) { nearest_test_is_right(w0, w1, w2, total(words, 1)) }
    }
  }
}

pub proof fn quick_test_is_sound(words: [F64; 4]) {
  require is_ieee(), is_clearly_normal(words)
  claim is_normal_form(words)

  [w0, w1, w2, w3] = words
  prove w0.is_finite() and is_short_of_halfway(w0, w1)
  next_is_finite(w1, w2, w3)
  has_a_value(w3)
  short_of_halfway_is_sound(w2, w3, total(words, 3))
  short_of_halfway_is_sound(w1, w2, total(words, 2))
  short_of_halfway_is_sound(w0, w1, total(words, 1))
}

pub proof fn either_test_is_sound(words: [F64; 4]) {
  require is_ieee(), is_clearly_normal(words) or is_normal(words)
  claim is_normal_form(words)

  if is_clearly_normal(words) { quick_test_is_sound(words) } else { long_test_is_right(words) }
}
