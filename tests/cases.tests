// Lets a worked case be written once, for both a double-double and a quad-double.

import multidouble { DoubleDouble, QuadDouble, Real }
import ./exact { Exact }

// The exact sum of some doubles.
pub fn sum_of<T: Real>(floats: [F64]) -> T {
  var total = T.from_int(0)
  for float in floats { total = total.add(T.from_float(float)) }
  total
}

pub fn two_to(exponent: Int) -> F64 { 1.0.ldexp(exponent) }

// A quad-double prints the figure at 55 digits, and a double-double prints it rounded to 25.
pub fn expect_figure(answers: (DoubleDouble, QuadDouble), figure: Str) {
  expect answers.1.to_scientific(55) == figure
  expect answers.0.to_scientific(25) == QuadDouble.parse(figure).to_scientific(25)
}

pub fn expect_exactly(answers: (DoubleDouble, QuadDouble), text: Str) {
  expect answers == (DoubleDouble.parse(text), QuadDouble.parse(text))
}

pub fn expect_nan(answers: (DoubleDouble, QuadDouble)) {
  expect answers.0.is_nan() and answers.1.is_nan()
}

pub fn nearest(x: Exact) -> QuadDouble {
  [a, b, c, d] = x.leading_words(4) else panic("there are four words")
  QuadDouble.from_words([a, b, c, d])
}
