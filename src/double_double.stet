// Numbers of two words. In the comments, u is 2^-53, and an error is relative to the true answer.
// The sum and product are from Joldes, Muller and Popescu, "Tight and rigorous error bounds for
// basic building blocks of double-word arithmetic" (2017).

import ./circle
import ./error_free {
  lift, ordered_two_sum, quotient_and_remainder, root_and_remainder, tiny, two_product, two_sum,
}
import ./expansion
import ./parsing { ParseError }
import ./printing { DigitCount }
import ./real { Real }
import ./reduction
import ./trig { Series }

// A number with 106 bits, or about 31 digits. Its value is the exact sum of its words. Equal
// numbers have equal words, so `==` and `<` are exact.
pub type DoubleDouble { pub readonly words: [F64; 2] }
  where expansion.is_normal(words) or words[0].is_nan()

DoubleDouble is Ordered

pub DoubleDouble is Real {
  precision = 106
  pi = DoubleDouble { words: circle.pi_words<2>() }

  // Exactly this double, or NaN for an infinity. The double 0.1 isn't a tenth, so parse that
  // instead.
  fn from_float(x: F64) -> DoubleDouble {
    claim never allocates

    normalized(x, 0.0)
  }

  // Exactly this integer.
  fn from_int(n: Int) -> DoubleDouble {
    claim never allocates

    normalized(F64(n >> 32) * 4294967296.0, F64(n & 0xffff_ffff))
  }

  // Reads text such as "-12.5" or ".3e-7". Each word is the double that's nearest to what's left.
  fn parse(text: Str) -> DoubleDouble fails ParseError {
    DoubleDouble { words: parsing.parse<2>(text) }
  }

  // The nearest double.
  fn to_float(self) -> F64 { @words[0] }

  fn neg(self) -> DoubleDouble {
    claim never allocates

    DoubleDouble { words: [-@words[0], -@words[1]] }
  }

  fn abs(self) -> DoubleDouble {
    claim never allocates

    if @words[0] < 0.0 { @neg() } else { self }
  }

  // The error is about 3u² at most, however much cancels.
  fn add(self, other: DoubleDouble) -> DoubleDouble {
    claim never allocates

    (high, high_error) = two_sum(@words[0], other.words[0])
    (low, low_error) = two_sum(@words[1], other.words[1])
    (sum, error) = ordered_two_sum(high, high_error + low)
    normalized(sum, error + low_error)
  }

  fn sub(self, other: DoubleDouble) -> DoubleDouble {
    claim never allocates

    @add(other.neg())
  }

  // The error is at most 5u².
  fn mul(self, other: DoubleDouble) -> DoubleDouble {
    claim never allocates

    [a0, a1] = @words
    [b0, b1] = other.words
    (product, error) = two_product(a0, b0)
    normalized(product, error + a1.mul_add(b0, a0.mul_add(b1, a1 * b1)))
  }

  // The error is about 11u² at most. Dividing by zero gives NaN.
  fn div(self, other: DoubleDouble) -> DoubleDouble {
    claim never allocates

    (up, down) = if @words[0].abs() < tiny { (lift, 1.0 / lift) } else { (1.0, 1.0) }
    [b0, b1] = other.words
    (quotient, remainder) = quotient_and_remainder(@words[0] * up, b0)
    correction = (-quotient).mul_add(b1, @words[1].mul_add(up, remainder)) / b0
    normalized(quotient * down, correction * down)
  }

  // The error is at most 5u². The root of a negative number is NaN.
  fn sqrt(self) -> DoubleDouble {
    claim never allocates

    (up, down) = if @words[0] < tiny { (lift, 1.0 / lift.sqrt()) } else { (1.0, 1.0) }
    (root, remainder) = root_and_remainder(@words[0] * up)
    correction = if root == 0.0 { 0.0 } else { @words[1].mul_add(up, remainder) / (2.0 * root) }
    normalized(root * down, correction * down)
  }

  // The error is under 32u², for any angle.
  fn sin_cos(self) -> (DoubleDouble, DoubleDouble) {
    claim never allocates

    if @is_nan() { return (self, self) }
    if trig.is_small(@words[0]) {
      return trig.sin_cos(sines, 0, self, square => series.sum(square))
    }

    reduced = reduction.reduce(@words)
    rest = DoubleDouble { words: reduced.fraction }.mul(step)
    trig.sin_cos(sines, reduced.steps, rest, square => series.sum(square))
  }
}

// It prints up to 31 digits, which is as many as always survive being parsed.
DoubleDouble is Shown {
  fn text(self) -> Text { printing.brief(@words, 31) }
}

// Every operation ends here. `high` and `low` have to suit ordered_two_sum.
inline fn normalized(high: F64, low: F64) -> DoubleDouble {
  (sum, error) = ordered_two_sum(high, low)

  // Choosing between two whole numbers would go through memory, and take twice as long.
  first = if sum.is_finite() { sum } else { F64.nan() }
  DoubleDouble { words: [first, if sum.is_finite() { error } else { first }] }
}

// The exact sum of two doubles, which may overlap or come in either order.
pub fn DoubleDouble.from_words(words: [F64; 2]) -> DoubleDouble {
  claim never allocates

  [a, b] = words
  if a.abs() >= b.abs() { normalized(a, b) } else { normalized(b, a) }
}

// The number rounded to this many significant digits, as in "1.2500e1".
pub fn DoubleDouble.to_scientific(self, digits: DigitCount) -> Text {
  printing.scientific(@words, digits)
}

// Every digit of the number, so that `parse` gives the same words back. Save a number this way.
pub fn DoubleDouble.to_exact_text(self) -> Text { printing.exact(@words) }

// Whether this came from an overflow, a division by zero or the root of a negative number.
pub fn DoubleDouble.is_nan(self) -> Bool { @words[0].is_nan() }

const step = DoubleDouble { words: circle.step_words<2>() }
const sines = trig.sine_table(steps => DoubleDouble { words: circle.sine_words<2>(steps) })

// Within half a step, the next term is under 2^-117.
const series = Series<DoubleDouble, 5>.from(2, degree => DoubleDouble {
  words: circle.coefficient_words<2>(degree),
})
