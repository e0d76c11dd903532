// Numbers of four words. In the comments, u is 2^-53, and an error is relative to the true answer.
// The formulas are in quad_words.stet. When their answer isn't in normal form,
// quad_rounding.stet takes over.

import ../proofs/ieee { is_ieee }
import ../proofs/lanes { takes }
import ../proofs/long_rounding { adds_up, stands_for }
import ./angles
import ./circle
import ./double_double { DoubleDouble }
import ./error_free { needs_lifting, lift_factor }
import ./expansion { is_clearly_normal }
import ./parsing { ParseError }
import ./powers
import ./printing { DigitCount }
import ./quad_rounding
import ./quad_words { Words }
import ./quick_reduction
import ./real { Real }
import ./reduction { Step }
import ./trig
import ./wide { Wide }

// A number with 212 bits, or about 63 digits. Its value is the exact sum of its words. Equal
// numbers have equal words, so `==` and `<` are exact.
pub type QuadDouble { pub readonly words: [F64; 4] }
  claim is_valid(@words[0], @words[1], @words[2], @words[3])

inline fn is_valid(w0: F64, w1: F64, w2: F64, w3: F64) -> Bool {
  is_clearly_normal([w0, w1, w2, w3]) or expansion.is_normal([w0, w1, w2, w3]) or w0.is_nan()
}

QuadDouble is Ordered

// The cheap operations are inline, since a call would pass its numbers through memory.
pub QuadDouble is Real {
  precision = 212
  pi = number_of(circle.pi_words<4>())

  // Exactly this double, or NaN for an infinity. The double 0.1 isn't a tenth, so parse that
  // instead.
  inline fn from_float(x: F64) -> QuadDouble {
    claim never allocates

    normalized([x, 0.0, 0.0, 0.0])
  }

  // Exactly this integer.
  inline fn from_int(n: Int) -> QuadDouble {
    claim never allocates

    QuadDouble.from_double_double(DoubleDouble.from_int(n))
  }

  // Reads text such as "-12.5" or ".3e-7". Each word is the double that's nearest to what's left.
  fn parse(text: Str) -> QuadDouble fails ParseError { number_of(parsing.parse<4>(text)) }

  // The nearest double.
  fn to_float(self) -> F64 { @words[0] }

  inline fn neg(self) -> QuadDouble {
    claim never allocates
    claim if is_ieee() and @is_nan() { result.is_nan() }

    normalized([-@words[0], -@words[1], -@words[2], -@words[3]])
  }

  inline fn abs(self) -> QuadDouble {
    claim never allocates
    claim if is_ieee() and @is_nan() { result.is_nan() }

    // Choosing between two whole numbers would take a branch, which is often mispredicted.
    [w0, w1, w2, w3] = @words
    sign = if w0 < 0.0 { -1.0 } else { 1.0 }
    normalized([sign * w0, sign * w1, sign * w2, sign * w3])
  }

  // The error is under 2u⁴, however much cancels.
  inline fn add(self, other: QuadDouble) -> QuadDouble {
    claim never allocates
    claim takes(result.words, lanes.quick_sum(@words, other.words, :either))
    claim if is_ieee() and (@is_nan() or other.is_nan()) { result.is_nan() }

    sum(@words, other.words)
  }

  inline fn sub(self, other: QuadDouble) -> QuadDouble {
    claim never allocates
    claim takes(result.words, lanes.quick_sum(@words, lanes.negatives(other.words), :either))
    claim if is_ieee() and (@is_nan() or other.is_nan()) { result.is_nan() }

    [b0, b1, b2, b3] = other.words
    sum(@words, [-b0, -b1, -b2, -b3])
  }

  // The error is about 130u⁴ at most.
  inline fn mul(self, other: QuadDouble) -> QuadDouble {
    claim never allocates
    claim takes(result.words, lanes.quick_product(@words, other.words))
    claim if is_ieee() and (@is_nan() or other.is_nan()) { result.is_nan() }

    normalized(quad_words.product(@words, other.words))
  }

  // The error is under 512u⁴. Dividing by zero gives NaN.
  inline fn div(self, other: QuadDouble) -> QuadDouble {
    claim never allocates
    claim takes(result.words, lanes.quick_quotient(@words, other.words))
    claim if is_ieee() and (@is_nan() or other.is_nan() or other.words[0] == 0.0) {
      result.is_nan()
    }

    if needs_lifting(@words[0]) { return lifted_quotient(self, other) }
    normalized(quad_words.quotient(@words, other.words))
  }

  // The error is under 256u⁴. The root of a negative number is NaN.
  inline fn sqrt(self) -> QuadDouble {
    claim never allocates
    claim if is_ieee() and (@is_nan() or @words[0] < 0.0) { result.is_nan() }

    if @words[0] == 0.0 { return self }
    if needs_lifting(@words[0]) { return lifted_root(self) }
    normalized(quad_words.root(@words))
  }

  // The error is under 8u⁴.
  fn exp(self) -> QuadDouble {
    claim never allocates
    claim if is_ieee() and (@is_nan() or @words[0] >= 710.0) { result.is_nan() }

    powers.exp(self)
  }

  // The error is under 640u⁴, even next to 1. The logarithm of zero or less is NaN.
  fn ln(self) -> QuadDouble {
    claim never allocates
    claim if is_ieee() and (@is_nan() or @words[0] <= 0.0) { result.is_nan() }

    powers.ln(self)
  }

  // The error is under 2^20 u⁴. A power that has no real answer is NaN.
  fn pow(self, exponent: QuadDouble) -> QuadDouble {
    claim never allocates
    claim if is_ieee() and (@is_nan() or exponent.is_nan()) { result.is_nan() }
    claim if is_ieee() and @words[0] == 0.0 and exponent.words[0] < 0.0 { result.is_nan() }
    claim if is_ieee() and @words[0] < 0.0 and exponent.words.any(word => word.floor() != word) {
      result.is_nan()
    }

    claim if exponent.words == [0.5, 0.0, 0.0, 0.0] { identical(result, @sqrt()) }

    powers.pow(self, exponent)
  }

  // The error is under 512u⁴, for any angle. Most of that is from two products.
  fn sin_cos(self) -> (QuadDouble, QuadDouble) {
    claim never allocates
    claim if @is_nan() { result.0.is_nan() and result.1.is_nan() }

    trig.sin_cos(self)
  }

  // The error is under 640u⁴, for coordinates of any size.
  fn atan2(self, x: QuadDouble) -> QuadDouble {
    claim never allocates
    claim if is_ieee() and (@is_nan() or x.is_nan()) { result.is_nan() }
    claim if is_ieee() { result.is_nan() or angles.is_wrapped(result) }

    angles.of_point(x, self)
  }

  // The error is under 256u⁴, for any angle.
  fn wrap_angle(self) -> QuadDouble {
    claim never allocates
    claim result.is_nan() or angles.is_wrapped(result)
    claim if @is_nan() or angles.is_wrapped(self) { identical(result, self) }

    angles.wrapped(self)
  }
}

QuadDouble is Wide {
  inline fn from_four(words: [F64; 4]) -> QuadDouble { QuadDouble.from_words(words) }
  inline fn from_quad(x: QuadDouble) -> QuadDouble { x }
  inline fn four_words(self) -> [F64; 4] { @words }

  inline fn in_steps(self) -> (Step, QuadDouble) {
    reduced = quick_reduction.reduce(@words)
    (reduced.steps, number_of(reduced.fraction))
  }
}

// It prints up to 63 digits, which is as many as always survive being parsed.
QuadDouble is Shown {
  fn text(self) -> Text { printing.brief(@words, 63) }
}

// These very words if they're in normal form, and otherwise their rounded sum.
inline fn normalized(words: Words) -> QuadDouble {
  claim stands_for(result.words, words)
  claim if is_ieee() and not words[0].is_finite() { result.is_nan() }
  claim if words[0].is_nan() { identical(result.words, [F64.nan(); 4]) }

  proof long_rounding.normalizing(words)

  // Choosing between two arrays would put them in memory, so the words stay apart until the end.
  var w0 = words[0], w1 = words[1], w2 = words[2], w3 = words[3]
  if not is_clearly_normal([w0, w1, w2, w3]) {
    (w0, w1, w2, w3) = checked(quad_rounding.normalize(w0, w1, w2, w3))
  }

  QuadDouble { words: [w0, w1, w2, w3] }
}

inline fn sum(a: Words, b: Words) -> QuadDouble {
  claim adds_up(result.words, a, b)
  claim if a[0].is_nan() or b[0].is_nan() { result.is_nan() }

  proof long_rounding.quick_sum_adds_up(a, b)
  [a0, a1, a2, a3] = a
  [b0, b1, b2, b3] = b
  (w0, w1, w2, w3) = if quad_words.cancels_little(a0, b0) {
    words = quad_words.sum([a0, a1, a2, a3], [b0, b1, b2, b3])
    if is_clearly_normal(words) {
      (words[0], words[1], words[2], words[3])
    } else {
      checked(quad_rounding.unsettled_sum([a0, a1, a2, a3], [b0, b1, b2, b3]))
    }
  } else {
    checked(
      quad_rounding.canceling_sum([a0, a1, a2, a3, 0.0, 0.0, 0.0], [b0, b1, b2, b3, 0.0, 0.0, 0.0])
    )
  }

  QuadDouble { words: [w0, w1, w2, w3] }
}

// Words that should already be in normal form.
inline fn checked(words: Words) -> (F64, F64, F64, F64) {
  [w0, w1, w2, w3] = words
  if not is_valid(w0, w1, w2, w3) { panic("a number's words overlap") }
  (w0, w1, w2, w3)
}

inline fn number_of(words: Words) -> QuadDouble {
  (w0, w1, w2, w3) = checked(words)
  QuadDouble { words: [w0, w1, w2, w3] }
}

// The sum of four doubles, which may overlap or come in any order. It's exact if it fits four
// words, and NaN if the total overflows on the way.
pub inline fn QuadDouble.from_words(words: [F64; 4]) -> QuadDouble {
  claim never allocates
  claim if is_clearly_normal(words) or expansion.is_normal(words) { identical(result.words, words) }
  claim if is_ieee() and words[0].is_nan() { result.is_nan() }

  normalized(words)
}

pub inline fn QuadDouble.from_double_double(x: DoubleDouble) -> QuadDouble {
  claim never allocates

  normalized([x.words[0], x.words[1], 0.0, 0.0])
}

// The first two words.
pub fn QuadDouble.to_double_double(self) -> DoubleDouble {
  claim never allocates

  DoubleDouble.from_words([@words[0], @words[1]])
}

// The number rounded to this many significant digits, as in "1.2500e1".
pub fn QuadDouble.to_scientific(self, digits: DigitCount) -> Text {
  printing.scientific(@words, digits)
}

// Every digit of the number, so that `parse` gives the same words back. Save a number this way.
pub fn QuadDouble.to_exact_text(self) -> Text { printing.exact(@words) }

// Whether this came from an overflow, or from a question with no real answer.
pub fn QuadDouble.is_nan(self) -> Bool { @words[0].is_nan() }

fn lifted_quotient(a: QuadDouble, b: QuadDouble) -> QuadDouble {
  claim if is_ieee() and (b.is_nan() or b.words[0] == 0.0) { result.is_nan() }

  normalized(quad_words.quotient(a.times(lift_factor).words, b.words)).times(1.0 / lift_factor)
}

fn lifted_root(a: QuadDouble) -> QuadDouble {
  claim if is_ieee() and a.words[0] < 0.0 { result.is_nan() }

  proof if is_ieee() and a.words[0] < 0.0 {
    long_rounding.lifting_keeps_sign(a.words, a.times(lift_factor).words)
  }

  normalized(quad_words.root(a.times(lift_factor).words)).times(1.0 / lift_factor.sqrt())
}

fn QuadDouble.times(self, power_of_two: F64) -> QuadDouble {
  claim stands_for(result.words, long_rounding.times(@words, power_of_two))
  claim if is_ieee() and @is_nan() { result.is_nan() }

  var words = @words
  for edit word in words { word *= power_of_two }
  normalized(words)
}
