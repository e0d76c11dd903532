// Numbers of two words. In the comments, u is 2^-53, and an error is relative to the true answer.

import ../proofs/ieee { is_ieee, value }
import ../proofs/lanes { takes }
import ../proofs/short_product
import ../proofs/short_words { can_settle }
import ./angles
import ./circle
import ./double_words { Words, is_normal, settled }
import ./error_free { needs_lifting, lift_factor }
import ./parsing { ParseError }
import ./powers
import ./printing { DigitCount }
import ./quad_double { QuadDouble }
import ./quick_reduction
import ./real { Real }
import ./reduction { Step }
import ./trig
import ./wide { Wide }

// A number with 106 bits, or about 31 digits. Its value is the exact sum of its words. Equal
// numbers have equal words, so `==` and `<` are exact.
pub type DoubleDouble { pub readonly words: [F64; 2] }
  claim is_valid(@words[0], @words[1])

inline fn is_valid(w0: F64, w1: F64) -> Bool { is_normal([w0, w1]) or w0.is_nan() }

DoubleDouble is Ordered

// The cheap operations are inline, since a call would pass its numbers through memory.
pub DoubleDouble is Real {
  precision = 106
  pi = number_of(circle.pi_words<2>())

  // Exactly this double, or NaN for an infinity. The double 0.1 isn't a tenth, so parse that
  // instead.
  inline fn from_float(x: F64) -> DoubleDouble {
    claim never allocates

    normalized([x + 0.0, 0.0])
  }

  // Exactly this integer.
  inline fn from_int(n: Int) -> DoubleDouble {
    claim never allocates

    normalized(settled(F64(n >> 32) * 4294967296.0, F64(n & 0xffff_ffff)))
  }

  // Reads text such as "-12.5" or ".3e-7". Each word is the double that's nearest to what's left.
  fn parse(text: Str) -> DoubleDouble fails ParseError { number_of(parsing.parse<2>(text)) }

  // The nearest double.
  fn to_float(self) -> F64 { @words[0] }

  inline fn neg(self) -> DoubleDouble {
    claim never allocates
    claim if @is_nan() { result.is_nan() }

    number_of([-@words[0], -@words[1]])
  }

  inline fn abs(self) -> DoubleDouble {
    claim never allocates
    claim if @is_nan() { result.is_nan() }

    number_of(double_words.absolute(@words))
  }

  // The error is about 3u² at most, however much cancels.
  inline fn add(self, other: DoubleDouble) -> DoubleDouble {
    claim never allocates
    claim takes(result.words, lanes.quick_sum(@words, other.words, :either))
    claim if @is_nan() or other.is_nan() { result.is_nan() }

    normalized(double_words.sum(@words, other.words))
  }

  inline fn sub(self, other: DoubleDouble) -> DoubleDouble {
    claim never allocates
    claim takes(result.words, lanes.quick_sum(@words, lanes.negatives(other.words), :either))
    claim if @is_nan() or other.is_nan() { result.is_nan() }

    normalized(double_words.sum(@words, [-other.words[0], -other.words[1]]))
  }

  // The error is at most 5u².
  inline fn mul(self, other: DoubleDouble) -> DoubleDouble {
    claim never allocates
    claim if is_ieee() {
      takes(result.words, lanes.quick_product(@words, other.words))
    }

    claim if @is_nan() or other.is_nan() { result.is_nan() }

    proof if is_ieee() { short_product.short_product_is_close(@words, other.words) }
    normalized(double_words.product(@words, other.words))
  }

  // The error is about 11u² at most. Dividing by zero gives NaN.
  inline fn div(self, other: DoubleDouble) -> DoubleDouble {
    claim never allocates
    claim takes(result.words, lanes.quick_quotient(@words, other.words))
    claim if @is_nan() or other.is_nan() or other.words[0] == 0.0 { result.is_nan() }

    (w0, w1) = if needs_lifting(@words[0]) {
      apart(double_words.quotient(lifted(@words), other.words, 1.0 / lift_factor))
    } else {
      apart(double_words.quotient(@words, other.words))
    }

    normalized([w0, w1])
  }

  // The error is at most 5u². The root of a negative number is NaN.
  inline fn sqrt(self) -> DoubleDouble {
    claim never allocates
    claim if @is_nan() or @words[0] < 0.0 { result.is_nan() }

    (w0, w1) = if needs_lifting(@words[0]) {
      apart(double_words.root(lifted(@words), 1.0 / lift_factor.sqrt()))
    } else {
      apart(double_words.root(@words))
    }

    normalized([w0, w1])
  }

  // The error is under 8u².
  fn exp(self) -> DoubleDouble {
    claim never allocates
    claim if @is_nan() or @words[0] >= 710.0 { result.is_nan() }

    powers.exp(self)
  }

  // The error is under 48u², even next to 1. The logarithm of zero or less is NaN.
  fn ln(self) -> DoubleDouble {
    claim never allocates
    claim if @is_nan() or @words[0] <= 0.0 { result.is_nan() }

    powers.ln(self)
  }

  // The error is under 2^16 u². A power that has no real answer is NaN.
  fn pow(self, exponent: DoubleDouble) -> DoubleDouble {
    claim never allocates
    claim if @is_nan() or exponent.is_nan() { result.is_nan() }
    claim if @words[0] == 0.0 and exponent.words[0] < 0.0 { result.is_nan() }
    claim if @words[0] < 0.0 and exponent.words.any(word => word.floor() != word) {
      result.is_nan()
    }

    claim if exponent.words == [0.5, 0.0] { identical(result, @sqrt()) }

    powers.pow(self, exponent)
  }

  // The error is under 32u², for any angle.
  fn sin_cos(self) -> (DoubleDouble, DoubleDouble) {
    claim never allocates
    claim if @is_nan() { result.0.is_nan() and result.1.is_nan() }

    trig.sin_cos(self)
  }

  // The error is under 48u², for coordinates of any size.
  fn atan2(self, x: DoubleDouble) -> DoubleDouble {
    claim never allocates
    claim if @is_nan() or x.is_nan() { result.is_nan() }
    claim result.is_nan() or angles.is_wrapped(result)

    angles.of_point(x, self)
  }

  // The error is under 16u², for any angle.
  fn wrap_angle(self) -> DoubleDouble {
    claim never allocates
    claim result.is_nan() or angles.is_wrapped(result)
    claim if @is_nan() or angles.is_wrapped(self) { identical(result, self) }

    angles.wrapped(self)
  }
}

DoubleDouble is Wide {
  inline fn from_four(words: [F64; 4]) -> DoubleDouble {
    DoubleDouble.from_words([words[0], words[1]])
  }

  inline fn from_quad(x: QuadDouble) -> DoubleDouble { x.to_double_double() }
  inline fn four_words(self) -> [F64; 4] { [@words[0], @words[1], 0.0, 0.0] }

  inline fn in_steps(self) -> (Step, DoubleDouble) {
    reduced = quick_reduction.reduce(@words)
    (reduced.steps, number_of(reduced.fraction))
  }
}

// It prints up to 31 digits, which is as many as always survive being parsed.
DoubleDouble is Shown {
  fn text(self) -> Text { printing.brief(@words, 31) }
}

// Every operation ends here. The words have to suit ordered_two_sum.
inline fn normalized(words: Words) -> DoubleDouble {
  claim words[0].is_finite() or result.is_nan()
  claim if can_settle(words) and not result.is_nan() {
    (words[0] + words[1]).is_finite()
      and value(result.words[0]) + value(result.words[1]) == value(words[0]) + value(words[1])
  }

  // Choosing between two arrays would put them in memory, so the words stay apart until the end.
  var high = words[0], low = words[1]
  if not is_normal([high, low]) {
    [sum, error] = settled(high, low)
    (high, low) = if sum.is_finite() { (sum, error) } else { (F64.nan(), F64.nan()) }
  }

  number_of([high, low])
}

// Words that should already be in normal form.
inline fn number_of(words: Words) -> DoubleDouble {
  [w0, w1] = words
  if not is_valid(w0, w1) { panic("a number's words overlap") }
  DoubleDouble { words: [w0, w1] }
}

inline fn apart(words: Words) -> (F64, F64) { (words[0], words[1]) }

inline fn lifted(words: Words) -> Words { [words[0] * lift_factor, words[1] * lift_factor] }

// The exact sum of two doubles, which may overlap or come in either order.
pub fn DoubleDouble.from_words(words: [F64; 2]) -> DoubleDouble {
  claim never allocates
  claim if is_normal(words) { identical(result.words, words) }
  claim if words[0].is_nan() { result.is_nan() }

  if is_normal(words) { return number_of(words) }

  [a, b] = words
  if a.abs() >= b.abs() { normalized(settled(a, b)) } else { normalized(settled(b, a)) }
}

// The number rounded to this many significant digits, as in "1.2500e1".
pub fn DoubleDouble.to_scientific(self, digits: DigitCount) -> Text {
  printing.scientific(@words, digits)
}

// Every digit of the number, so that `parse` gives the same words back. Save a number this way.
pub fn DoubleDouble.to_exact_text(self) -> Text { printing.exact(@words) }

// Whether this came from an overflow, or from a question with no real answer.
pub fn DoubleDouble.is_nan(self) -> Bool { @words[0].is_nan() }
