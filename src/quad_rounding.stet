// What a quad-double operation does when its formula's answer cancels or isn't in normal form. It
// returns the first four words of the exact sum, as expansion.round_sum does, but usually sooner.

import ../proofs/expansions { are_finite, sum_of_first }
import ../proofs/form_tests
import ../proofs/ieee { is_ieee }
import ../proofs/long_rounding {
  adds_up, are_all_finite, four_from, is_padded, stands_for, sum_of_five,
}
import ../proofs/long_sum { is_sum }
import ./error_free { two_sum }
import ./expansion { is_clearly_normal, is_normal }
import ./quad_words { Words }

// From here up, whether a sum overflows depends on the order of its terms, so round_sum decides.
const huge = 1.0.ldexp(1023)

// Whether the words will pass the check that a QuadDouble is made with.
spec fn pass(words: Words) -> Bool {
  not is_ieee() or words[0].is_nan() or is_clearly_normal(words) or is_normal(words)
}

// These very words if they're in normal form, and otherwise their rounded sum.
pub fn normalize(w0: F64, w1: F64, w2: F64, w3: F64) -> Words {
  claim pass(result) and stands_for(result, [w0, w1, w2, w3])
  claim if is_normal([w0, w1, w2, w3]) { identical(result, [w0, w1, w2, w3]) }
  claim if w0.is_nan() { identical(result, [F64.nan(); 4]) }

  proof long_rounding.normalizing([w0, w1, w2, w3])
  if is_normal([w0, w1, w2, w3]) { return [w0, w1, w2, w3] }
  if w0.is_nan() or w1.is_nan() { return [F64.nan(); 4] }
  by_passes([w0, w1, w2, w3, 0.0]) else exactly([w0, w1, w2, w3])
}

// The sum of two numbers that cancel little.
pub fn unsettled_sum(a: Words, b: Words) -> Words {
  claim pass(result)
  claim if quad_words.cancels_little(a[0], b[0]) { adds_up(result, a, b) }

  proof long_rounding.quick_sum_adds_up(a, b)
  words = quad_words.sum(a, b)
  if is_normal(words) { words } else { rounded_sum(a, b) }
}

// A number's words and then zeros, so that any of the words can be taken as its first.
pub type Padded = [F64; 7]

// It skips the words that cancel completely, without branches that would be hard to predict.
pub fn canceling_sum(a: Padded, b: Padded) -> Words {
  claim pass(result)
  claim if is_padded(a) and is_padded(b) { adds_up(result, four_from(a, 0), four_from(b, 0)) }
  claim if a[0].is_nan() or b[0].is_nan() { result[0].is_nan() }

  one = a[0] == -b[0]
  two = one & (a[1] == -b[1])
  three = two & (a[2] == -b[2])
  at = Int(one) + Int(two) + Int(three)
  words =
    rounded_sum([a[at], a[at + 1], a[at + 2], a[at + 3]], [b[at], b[at + 1], b[at + 2], b[at + 3]])
  proof if is_padded(a) and is_padded(b) { long_rounding.skip_words(a, b, at, words) }
  words
}

inline fn rounded_sum(a: Words, b: Words) -> Words {
  claim pass(result) and adds_up(result, a, b)
  claim if a[0].is_nan() or b[0].is_nan() { result[0].is_nan() }

  [w0, w1, w2, rest, e4, f4, g4, h4] = quad_words.exact_sum(a, b)
  (left, left_error) = two_sum(e4, f4)
  (right, right_error) = two_sum(g4, h4)
  (level4, error) = two_sum(left, right)
  is_exact = left_error.abs() + right_error.abs() + error.abs() == 0.0
  if is_exact and w0.abs() < huge {
    (w3, dropped) = two_sum(rest, level4)
    if is_clearly_normal([w0, w1, w2, w3]) {
      proof if is_ieee() { long_rounding.five_terms_are_exact(a, b, [w0, w1, w2, w3]) }
      return [w0, w1, w2, w3]
    }

    if by_passes([w0, w1, w2, w3, dropped]) is some(words) { return words }
  }

  (s0, e1) = two_sum(a[0], b[0])
  if s0.is_nan() { return [F64.nan(); 4] }

  (s1, e2) = two_sum(a[1], b[1])
  (s2, e3) = two_sum(a[2], b[2])
  words = exactly([s0, s1, e1, s2, e2, a[3] + b[3], e3, e4])
  proof if is_ieee() { long_rounding.eight_terms_are_exact(a, b, words) }
  words
}

// Each pass keeps the exact sum, and closes a gap or mends an overlap. A few are nearly always
// enough.
fn by_passes(start: [F64; 5]) -> Words? {
  claim if result is some(words) { pass(words) }
  claim if is_ieee() and result is some(words) {
    are_all_finite(start) and is_sum(words, sum_of_five(start))
  }

  if start.sum(term => term.abs()) >= huge { return none }

  var terms = start
  for _ in 0..3 {
    spec before = terms
    for i in 0..4 { (terms[i], terms[i + 1]) = two_sum(terms[i], terms[i + 1]) }
    proof if is_ieee() { long_rounding.one_pass(before) }
    [w0, w1, w2, w3, dropped] = terms

    // What's dropped only matters if it would break a tie.
    if is_clearly_normal([w0, w1, w2, w3]) or (dropped == 0.0 and is_normal([w0, w1, w2, w3])) {
      return [w0, w1, w2, w3]
    }
  }

  none
}

inline fn exactly<count>(terms: [F64; count]) -> Words {
  claim pass(result)
  claim if is_ieee() and not result[0].is_nan() {
    are_finite(terms, count) and is_sum(result, sum_of_first(terms, count))
  }

  words = expansion.round_sum<4, count>(terms)
  proof if is_ieee() { form_tests.long_test_is_right(words) }
  words
}
