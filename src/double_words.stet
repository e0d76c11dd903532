// Arithmetic on two words, with no branches, so that vector code can use it too. An answer only
// counts if it `is_normal`, as nearly all are. The sum and product are from Joldes, Muller and
// Popescu, "Tight and rigorous error bounds for basic building blocks of double-word arithmetic".

import ../proofs/form_tests
import ../proofs/ieee { is_ieee }
import ../proofs/short_words { can_settle, settled_words_settle }
import ./error_free {
  Order, ordered_two_sum, quotient_and_remainder, root_and_remainder, root_divisor, two_product,
  two_sum, two_sum_in,
}

pub type Words = [F64; 2]

// Whether the words are finite and in normal form.
pub inline fn is_normal(words: Words) -> Bool { (words[0] + words[1]) - words[0] == 0.0 }

pub inline fn absolute(words: Words) -> Words {
  claim if words[0].is_nan() { result[0].is_nan() }
  claim if is_ieee() and is_normal(words) { is_normal(result) }

  // Choosing between two whole numbers would take a branch, which is often mispredicted.
  sign = if words[0] < 0.0 { -1.0 } else { 1.0 }
  proof if is_ieee() { form_tests.either_sign_is_normal(words, sign) }
  [sign * words[0], sign * words[1]]
}

// This leaves out the paper's last step, which changes nothing if the words are already normal.
pub inline fn sum(a: Words, b: Words, order: Order = :either) -> Words {
  (high, high_error) = two_sum_in(order, a[0], b[0])
  (low, low_error) = two_sum(a[1], b[1])
  (total, error) = ordered_two_sum(high, high_error + low)
  [total, error + low_error]
}

pub inline fn product(a: Words, b: Words) -> Words {
  (high, error) = two_product(a[0], b[0])
  settled(high, error + a[1].mul_add(b[0], a[0].mul_add(b[1], a[1] * b[1])))
}

// The quotient times a power of two. It loses accuracy if `a` needs lifting.
pub inline fn quotient(a: Words, b: Words, scale: F64 = 1.0) -> Words {
  claim if a[0].is_nan() or b[0].is_nan() or b[0] == 0.0 { not result[0].is_finite() }

  (high, remainder) = quotient_and_remainder(a[0], b[0])
  settled(high * scale, (-high).mul_add(b[1], a[1] + remainder) / b[0] * scale)
}

// The square root times a power of two. It loses accuracy if `a` needs lifting.
pub inline fn root(a: Words, scale: F64 = 1.0) -> Words {
  (high, remainder) = root_and_remainder(a[0])
  settled(high * scale, (a[1] + remainder) / root_divisor(high) * scale)
}

// `high` and `low` have to suit ordered_two_sum.
pub inline fn settled(high: F64, low: F64) -> Words {
  claim if is_ieee() { can_settle(result) }

  proof if is_ieee() { settled_words_settle(high, low) }
  (total, error) = ordered_two_sum(high, low)
  [total, error]
}
