// Numbers of four words. In the comments, u is 2^-53, and an error is relative to the true answer.
//
// Each operation sorts its terms into levels, where level k is about u^k of the answer. A level is
// added up without loss, by passing its rounding errors down to the next, and only the last level
// is rounded. The totals nearly always settle into normal form in one pass. When they don't, the
// exact sum in expansion.stet takes over.

import ./circle
import ./double_double { DoubleDouble }
import ./error_free { lift, quotient_and_remainder, root_and_remainder, tiny, two_product, two_sum }
import ./expansion
import ./parsing { ParseError }
import ./printing { DigitCount }
import ./real { Real }
import ./reduction
import ./trig { Series }

// A number with 212 bits, or about 63 digits. Its value is the exact sum of its words. Equal
// numbers have equal words, so `==` and `<` are exact.
pub type QuadDouble { pub readonly words: [F64; 4] }
  where expansion.is_normal(words) or words[0].is_nan()

QuadDouble is Ordered

pub QuadDouble is Real {
  precision = 212
  pi = QuadDouble { words: circle.pi_words<4>() }

  // Exactly this double, or NaN for an infinity. The double 0.1 isn't a tenth, so parse that
  // instead.
  fn from_float(x: F64) -> QuadDouble {
    claim never allocates

    normalized([x, 0.0, 0.0, 0.0])
  }

  // Exactly this integer.
  fn from_int(n: Int) -> QuadDouble {
    claim never allocates

    QuadDouble.from_double_double(DoubleDouble.from_int(n))
  }

  // Reads text such as "-12.5" or ".3e-7". Each word is the double that's nearest to what's left.
  fn parse(text: Str) -> QuadDouble fails ParseError {
    QuadDouble { words: parsing.parse<4>(text) }
  }

  // The nearest double.
  fn to_float(self) -> F64 { @words[0] }

  fn neg(self) -> QuadDouble {
    claim never allocates

    QuadDouble { words: [-@words[0], -@words[1], -@words[2], -@words[3]] }
  }

  fn abs(self) -> QuadDouble {
    claim never allocates

    if @words[0] < 0.0 { @neg() } else { self }
  }

  // The error is under 2u⁴, however much cancels.
  fn add(self, other: QuadDouble) -> QuadDouble {
    claim never allocates

    sum(@words, other.words)
  }

  fn sub(self, other: QuadDouble) -> QuadDouble {
    claim never allocates

    [b0, b1, b2, b3] = other.words
    sum(@words, [-b0, -b1, -b2, -b3])
  }

  // Level 3 is at most 34u³. Its roundings, and level 4, which is left out, come to about 130u⁴.
  fn mul(self, other: QuadDouble) -> QuadDouble {
    claim never allocates

    [a0, a1, a2, a3] = @words
    [b0, b1, b2, b3] = other.words
    (level0, e00) = two_product(a0, b0)

    (p01, e01) = two_product(a0, b1)
    (p10, e10) = two_product(a1, b0)
    (level1, f2, g2) = three_sum(p01, p10, e00)

    (p02, e02) = two_product(a0, b2)
    (p20, e20) = two_product(a2, b0)
    (p11, e11) = two_product(a1, b1)
    (level2, errors) = seven_sum([p02, p20, e01, e10, p11, f2, g2])

    products = a0.mul_add(b3, a3.mul_add(b0, a1.mul_add(b2, a2.mul_add(b1, (e02 + e20) + e11))))
    normalized(settled(level0, level1, level2, products + errors))
  }

  // The error is under 512u⁴. Dividing by zero gives NaN.
  fn div(self, other: QuadDouble) -> QuadDouble {
    claim never allocates

    if @words[0].abs() < tiny { return quotient(@scaled(lift), other).scaled(1.0 / lift) }
    quotient(self, other)
  }

  // The error is under 256u⁴. The root of a negative number is NaN.
  fn sqrt(self) -> QuadDouble {
    claim never allocates

    if @words[0] == 0.0 { return self }
    if @words[0] < tiny { return root(@scaled(lift)).scaled(1.0 / lift.sqrt()) }
    root(self)
  }

  // The error is under 512u⁴, for any angle. Most of that is from two products.
  fn sin_cos(self) -> (QuadDouble, QuadDouble) {
    claim never allocates

    if @is_nan() { return (self, self) }
    if trig.is_small(@words[0]) { return trig.sin_cos(sines, 0, self, sum_series) }
    reduced = reduction.reduce(@words)
    rest = QuadDouble { words: reduced.fraction }.mul(step)
    trig.sin_cos(sines, reduced.steps, rest, sum_series)
  }
}

// It prints up to 63 digits, which is as many as always survive being parsed.
QuadDouble is Shown {
  fn text(self) -> Text { printing.brief(@words, 63) }
}

// These very words if they're in normal form, and otherwise their rounded sum.
inline fn normalized(words: [F64; 4]) -> QuadDouble {
  // Passing `words` on would keep it in memory, which is slow to read back.
  [w0, w1, w2, w3] = words
  if expansion.is_normal(words) {
    QuadDouble { words: [w0, w1, w2, w3] }
  } else {
    rounded_sum([w0, w1, w2, w3])
  }
}

// The slow way, which takes any terms. Its error is about u⁴ at most.
fn rounded_sum<count>(terms: [F64; count]) -> QuadDouble {
  QuadDouble { words: expansion.round_sum<4, count>(terms) }
}

// The sum of four doubles, which may overlap or come in any order. It's exact if it fits four
// words, and NaN if the total overflows on the way.
pub fn QuadDouble.from_words(words: [F64; 4]) -> QuadDouble {
  claim never allocates

  normalized(words)
}

pub fn QuadDouble.from_double_double(x: DoubleDouble) -> QuadDouble {
  claim never allocates

  normalized([x.words[0], x.words[1], 0.0, 0.0])
}

// The first two words.
pub fn QuadDouble.to_double_double(self) -> DoubleDouble {
  claim never allocates

  DoubleDouble.from_words([@words[0], @words[1]])
}

// The number rounded to this many significant digits, as in "1.2500e1".
pub fn QuadDouble.to_scientific(self, digits: DigitCount) -> Text {
  printing.scientific(@words, digits)
}

// Every digit of the number, so that `parse` gives the same words back. Save a number this way.
pub fn QuadDouble.to_exact_text(self) -> Text { printing.exact(@words) }

// Whether this came from an overflow, a division by zero or the root of a negative number.
pub fn QuadDouble.is_nan(self) -> Bool { @words[0].is_nan() }

// Rounding level 4 costs under 2^9 u⁵ of the larger operand. That's u⁴/16 of a sum that keeps this
// much of it. The bound rests on this, though no test is known to fail without it.
const least_uncanceled = 1.0.ldexp(-40)

inline fn sum(a: [F64; 4], b: [F64; 4]) -> QuadDouble {
  (s0, e1) = two_sum(a[0], b[0])
  (s1, e2) = two_sum(a[1], b[1])
  (s2, e3) = two_sum(a[2], b[2])
  (s3, e4) = two_sum(a[3], b[3])

  if s0.abs() >= least_uncanceled * a[0].abs() {
    (level1, f2) = two_sum(s1, e1)
    (level2, f3, g3) = three_sum(s2, e2, f2)
    (part3, f4, g4) = three_sum(s3, e3, f3)
    (level3, h4) = two_sum(part3, g3)
    level4 = ((e4 + f4) + g4) + h4

    [w0, w1, w2, rest] = settled(s0, level1, level2, level3)
    w3 = rest + level4
    if expansion.is_normal([w0, w1, w2, w3]) { return QuadDouble { words: [w0, w1, w2, w3] } }
  }

  rounded_sum([s0, s1, e1, s2, e2, s3, e3, e4])
}

// Long division. Level k is what's left of a there, and dividing it by b0 gives the next digit.
fn quotient(a: QuadDouble, b: QuadDouble) -> QuadDouble {
  [a0, a1, a2, a3] = a.words
  [b0, b1, b2, b3] = b.words
  (q0, r1) = quotient_and_remainder(a0, b0)

  (p01, e01) = two_product(-q0, b1)
  (level1, f2, g2) = three_sum(a1, r1, p01)
  (q1, r2) = quotient_and_remainder(level1, b0)

  (p02, e02) = two_product(-q0, b2)
  (p11, e11) = two_product(-q1, b1)
  (level2, errors) = seven_sum([a2, e01, p02, f2, g2, p11, r2])
  (q2, r3) = quotient_and_remainder(level2, b0)

  products = (-q2).mul_add(b1, (-q1).mul_add(b2, (-q0).mul_add(b3, (a3 + e02) + e11)))
  normalized(settled(q0, q1, q2, ((products + r3) + errors) / b0))
}

// The same as long division, with the root so far as the divisor.
fn root(a: QuadDouble) -> QuadDouble {
  [a0, a1, a2, a3] = a.words
  (q0, r1) = root_and_remainder(a0)
  divisor = 2.0 * q0

  (level1, f2) = two_sum(a1, r1)
  (q1, r2) = quotient_and_remainder(level1, divisor)

  (p11, e11) = two_product(-q1, q1)
  (part2, f3, g3) = three_sum(a2, p11, f2)
  (level2, h3) = two_sum(part2, r2)
  (q2, r3) = quotient_and_remainder(level2, divisor)

  level3 = (-2.0 * q1).mul_add(q2, (((a3 + e11) + f3) + g3) + (h3 + r3))
  normalized(settled(q0, q1, q2, level3 / divisor))
}

fn QuadDouble.scaled(self, power_of_two: F64) -> QuadDouble {
  var words = @words
  for edit word in words { word *= power_of_two }
  normalized(words)
}

// The rounded sum, and the two errors that make it exact.
inline fn three_sum(a: F64, b: F64, c: F64) -> (F64, F64, F64) {
  (partial, first_error) = two_sum(a, b)
  (total, second_error) = two_sum(partial, c)
  (total, first_error, second_error)
}

// The rounded sum, and the rounded sum of its errors. The terms go in pairs, so that few sums wait
// for another. The error bounds count on the larger terms coming last.
inline fn seven_sum(terms: [F64; 7]) -> (F64, F64) {
  (first, e1) = two_sum(terms[0], terms[1])
  (second, e2) = two_sum(terms[2], terms[3])
  (left, e3) = two_sum(first, second)
  (right, e4, e5) = three_sum(terms[4], terms[5], terms[6])
  (total, e6) = two_sum(left, right)
  (total, (((e1 + e2) + e3) + (e4 + e5)) + e6)
}

// Fills each word from the levels below it. The sum is exactly what it was.
inline fn settled(level0: F64, level1: F64, level2: F64, level3: F64) -> [F64; 4] {
  (w0, rest1) = two_sum(level0, level1)
  (w1, rest2) = two_sum(rest1, level2)
  (w2, w3) = two_sum(rest2, level3)
  [w0, w1, w2, w3]
}

const step = QuadDouble { words: circle.step_words<4>() }
const sines = trig.sine_table(steps => QuadDouble { words: circle.sine_words<4>(steps) })

// Within half a step, the late terms are under 2^-117, so two words are enough for them. The term
// after them is under 2^-231.
const early_terms =
  Series<QuadDouble, 5>.from(2, degree => QuadDouble { words: circle.coefficient_words<4>(degree) })

const late_terms = Series<DoubleDouble, 5>.from(
  12,
  degree => DoubleDouble.from_words(circle.coefficient_words<2>(degree)),
)

fn sum_series(square: QuadDouble) -> (QuadDouble, QuadDouble) {
  (sine, cosine) = late_terms.sum(square.to_double_double())
  early_terms.sum_before(
    square,
    QuadDouble.from_double_double(sine),
    QuadDouble.from_double_double(cosine),
  )
}
