// The ways in which src/quad_rounding.stet finishes a sum.

import ../src/error_free { lift_factor, two_sum }
import ../src/expansion { is_clearly_normal, is_normal }
import ../src/quad_words { Words, exact_sum }
import ./expansions { are_finite, sum_of_first }
import ./form_tests { either_test_is_sound }
import ./gaps { rounds_closely }
import ./ieee { compares, has_a_value, is_ieee, multiplies, signs, true_product, value }
import ./long_sum { exact_sum_loses_nothing, is_sum, last_word_is_small, quick_sum_is_close }
import ./multiples { size }
import ./normal_form { four_words, is_normal_form, total }
import ./steps { rounds_slightly, sized, small_sum_has_an_error, sum_sizes, word_sizes }

// Whether `words` is a right answer for `a + b`, if those are numbers.
pub spec fn adds_up(words: Words, a: Words, b: Words) -> Bool {
  opaque

  not (is_ieee() and is_normal_form(a) and is_normal_form(b))
    or is_sum(words, total(a, 0) + total(b, 0))
}

pub spec fn are_all_finite(t: [F64; 5]) -> Bool {
  t[0].is_finite()
    and t[1].is_finite()
    and t[2].is_finite()
    and t[3].is_finite()
    and t[4].is_finite()
}

pub spec fn sum_of_five(t: [F64; 5]) -> Int {
  value(t[0]) + value(t[1]) + value(t[2]) + value(t[3]) + value(t[4])
}

// Whether the terms have the sum that they started with, or else show an overflow.
pub spec fn keep_sum(terms: [F64; 5], start: [F64; 5]) -> Bool {
  not are_all_finite(terms) or (are_all_finite(start) and sum_of_five(terms) == sum_of_five(start))
}

pub spec fn after_pass(t: [F64; 5]) -> [F64; 5] {
  (w0, rest1) = two_sum(t[0], t[1])
  (w1, rest2) = two_sum(rest1, t[2])
  (w2, rest3) = two_sum(rest2, t[3])
  (w3, dropped) = two_sum(rest3, t[4])
  [w0, w1, w2, w3, dropped]
}

// Normal words are within the bound if all that's dropped is the error of the last one.
proof fn last_error_can_go(words: Words, x: F64, y: F64) {
  require is_ieee(), is_clearly_normal(words) or is_normal(words), identical(words[3], x + y)

  spec terms = [words[0], words[1], words[2], words[3], two_sum(x, y).1]
  claim are_all_finite(terms) and is_sum(words, sum_of_five(terms))

  either_test_is_sound(words)
  word_sizes(words)
  last_word_is_small(words)
  small_sum_has_an_error(x, y)
  sum_sizes(x, y)
}

pub proof fn one_pass(t: [F64; 5]) {
  require is_ieee()

  spec next = after_pass(t)
  spec words = [next[0], next[1], next[2], next[3]]
  claim keep_sum(next, t)
  claim if is_clearly_normal(words) or is_normal(words) {
    are_all_finite(next) and is_sum(words, sum_of_five(next))
  }

  rest1 = two_sum(t[0], t[1]).1
  rest2 = two_sum(rest1, t[2]).1
  rest3 = two_sum(rest2, t[3]).1
  if is_clearly_normal(words) or is_normal(words) { last_error_can_go(words, rest3, t[4]) }
  if are_all_finite(next) {
    sum_sizes(rest3, t[4])
    sum_sizes(rest2, t[3])
    sum_sizes(rest1, t[2])
    sum_sizes(t[0], t[1])
  }
}

proof fn all_are_zero(x: F64, y: F64, z: F64) {
  require x.abs() + y.abs() + z.abs() == 0.0
  claim x == 0.0 and y == 0.0 and z == 0.0
}

// If level 4 adds up with no error, then five terms hold the whole sum.
pub proof fn five_terms_are_exact(a: Words, b: Words, words: Words) {
  spec t = exact_sum(a, b)
  spec (left, right) = (two_sum(t[4], t[5]), two_sum(t[6], t[7]))
  spec level4 = two_sum(left.0, right.0)
  spec last = two_sum(t[3], level4.0)
  spec terms = [t[0], t[1], t[2], last.0, last.1]

  require is_ieee(), left.1.abs() + right.1.abs() + level4.1.abs() == 0.0
  require (identical(words, [t[0], t[1], t[2], last.0]) and is_clearly_normal(words))
    or (are_all_finite(terms) and is_sum(words, sum_of_five(terms)))

  claim adds_up(words, a, b)

  unfold adds_up(words, a, b)
  if is_normal_form(a) and is_normal_form(b) {
    if identical(words, [t[0], t[1], t[2], last.0]) and is_clearly_normal(words) {
      last_error_can_go(words, t[3], level4.0)
    }

    all_are_zero(left.1, right.1, level4.1)
    signs(left.1)
    signs(right.1)
    signs(level4.1)
    sum_sizes(t[3], level4.0)
    sum_sizes(left.0, right.0)
    sum_sizes(t[4], t[5])
    sum_sizes(t[6], t[7])
    exact_sum_loses_nothing(a, b)
  }
}

pub proof fn eight_terms_are_exact(a: Words, b: Words, words: Words) {
  spec (p0, p1, p2, p3) =
    (two_sum(a[0], b[0]), two_sum(a[1], b[1]), two_sum(a[2], b[2]), two_sum(a[3], b[3]))
  spec terms = [p0.0, p1.0, p0.1, p2.0, p1.1, p3.0, p2.1, p3.1]

  require is_ieee(),
    words[0].is_nan() or (are_finite(terms, 8) and is_sum(words, sum_of_first(terms, 8)))

  claim adds_up(words, a, b)

  if not words[0].is_nan() {
    sum_sizes(a[0], b[0])
    sum_sizes(a[1], b[1])
    sum_sizes(a[2], b[2])
    sum_sizes(a[3], b[3])
    prove sum_of_first(terms, 8) == total(a, 0) + total(b, 0)
  }
}

// What follows a first word that cancels completely is a number too, and has the same sum.
proof fn skip_one(a: Words, b: Words, words: Words) {
  require a[0] == -b[0], adds_up(words, [a[1], a[2], a[3], 0.0], [b[1], b[2], b[3], 0.0])
  claim adds_up(words, a, b)

  if is_normal_form(a) and is_normal_form(b) {
    later_words(a)
    later_words(b)
    signs(b[0])
    compares(a[0], -b[0])
  }
}

proof fn later_words(words: Words) {
  require is_normal_form(words)

  spec later = [words[1], words[2], words[3], 0.0]
  claim words[0].is_finite() and is_normal_form(later)
  claim total(words, 0) == value(words[0]) + total(later, 0)

  four_words(words)
  four_words(later)
}

pub spec fn is_padded(words: [F64; 7]) -> Bool {
  identical(words[4], 0.0) and identical(words[5], 0.0) and identical(words[6], 0.0)
}

pub spec fn four_from(words: [F64; 7], at: Int) -> Words {
  require 0 <= at <= 3

  [words[at], words[at + 1], words[at + 2], words[at + 3]]
}

pub proof fn skip_words(a: [F64; 7], b: [F64; 7], count: Int, words: Words) {
  require is_padded(a), is_padded(b), 0 <= count <= 3, every i in 0..count { a[i] == -b[i] }
  require adds_up(words, four_from(a, count), four_from(b, count))
  claim adds_up(words, four_from(a, 0), four_from(b, 0))

  // The words are put back one at a time.
  if count > 2 { skip_one(four_from(a, 2), four_from(b, 2), words) }
  if count > 1 { skip_one(four_from(a, 1), four_from(b, 1), words) }
  if count > 0 { skip_one(four_from(a, 0), four_from(b, 0), words) }
}

pub proof fn quick_sum_adds_up(a: Words, b: Words) {
  spec words = quad_words.sum(a, b)
  claim if quad_words.cancels_little(a[0], b[0])
      and (is_clearly_normal(words) or is_normal(words)) {
    adds_up(words, a, b)
  }

  if is_ieee()
      and is_normal_form(a)
      and is_normal_form(b)
      and quad_words.cancels_little(a[0], b[0])
      and (is_clearly_normal(words) or is_normal(words)) {
    either_test_is_sound(words)
    quick_sum_is_close(a, b)
  }
}

// Whether `words` is NaN, or else a right answer for the sum of four finite doubles.
pub spec fn stands_for(words: Words, terms: Words) -> Bool {
  not is_ieee()
    or words[0].is_nan()
    or (terms[0].is_finite()
      and terms[1].is_finite()
      and terms[2].is_finite()
      and terms[3].is_finite()
      and is_sum(words, value(terms[0]) + value(terms[1]) + value(terms[2]) + value(terms[3])))
}

pub proof fn normalizing(terms: Words) {
  claim if is_clearly_normal(terms) or is_normal(terms) { stands_for(terms, terms) }
  claim value(0.0) == 0
  claim sum_of_first(terms, 4)
    == value(terms[0]) + value(terms[1]) + value(terms[2]) + value(terms[3])

  if is_ieee() and (is_clearly_normal(terms) or is_normal(terms)) {
    either_test_is_sound(terms)
    four_words(terms)
  }
}

pub spec fn times(words: Words, factor: F64) -> Words {
  [words[0] * factor, words[1] * factor, words[2] * factor, words[3] * factor]
}

proof fn lifts(x: F64) {
  require is_ieee(), (x * lift_factor).is_finite()
  claim 2 * size(value(x * lift_factor) - (1 << 400) * value(x)) <= (1 << 400) * sized(x)

  prove true_product(x, lift_factor) == (1 << 400) * value(x)

  multiplies(x, lift_factor)
  rounds_slightly(true_product(x, lift_factor))
}

pub proof fn lifting_keeps_sign(words: Words, lifted: Words) {
  require is_ieee(), is_clearly_normal(words) or is_normal(words), words[0] < 0.0
  require stands_for(lifted, times(words, lift_factor))
  claim lifted[0].is_nan() or lifted[0] < 0.0

  if not lifted[0].is_nan() {
    either_test_is_sound(words)
    word_sizes(words)
    signs(words[0])
    lifts(words[0])
    lifts(words[1])
    lifts(words[2])
    lifts(words[3])
    terms = times(words, lift_factor)
    prove value(terms[0]) + value(terms[1]) + value(terms[2]) + value(terms[3]) < 0
    rounds_closely(total(lifted, 0))
    signs(lifted[0])
  }
}
