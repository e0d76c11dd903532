// Lets the exponential and its kin be written once, for both a double-double and a quad-double.
// Their constants have four words, of which a double-double takes the first two.

import ./big_words
import ./double_double { DoubleDouble }
import ./quad_words { Words }
import ./real { Real }

pub trait Wide: Real {
  from_four(words: Words) -> Self uses nothing
  four_words(self) -> Words uses nothing
}

// x * 2^power. It's exact unless a word underflows, and NaN if it overflows.
pub fn scaled<T: Wide>(x: T, power: Int) -> T {
  var words = x.four_words()
  for edit word in words { word = word.ldexp(power) }
  T.from_four(words)
}

const slight = 1.0.ldexp(-110)

// Whether x² is under 2^-220, so that a series can stop at x. That keeps its later terms from being
// subnormal, which a processor is very slow at.
pub inline fn is_slight(x: F64) -> Bool { x.abs() < slight }

// The coefficients of a power series, from its constant up. The late terms have to come to under
// 2^-110 of the answer that the series is for. Then a double-double can leave them out, and two
// words of them are enough for a quad-double.
pub data Polynomial<early_count, late_count> {
  early: [Words; early_count],
  late: [Words; late_count],
}

pub fn Polynomial.from(coefficient: fn(Int) -> Words) -> Polynomial<early_count, late_count> {
  var early = [[0.0; 4]; early_count], late = [[0.0; 4]; late_count]
  for i in 0..early_count { early[i] = coefficient(i) }
  for i in 0..late_count { late[i] = coefficient(early_count + i) }
  Polynomial { early, late }
}

pub fn Polynomial.at<early_count, late_count, T: Wide>(self, x: T) -> T {
  var tail = DoubleDouble.from_int(0)
  if T.precision > DoubleDouble.precision {
    short = leading(x.four_words())
    for term in reverse @late { tail = tail.mul(short).add(leading(term)) }
  }

  var total = T.from_four([tail.words[0], tail.words[1], 0.0, 0.0])
  for term in reverse @early { total = total.mul(x).add(T.from_four(term)) }
  total
}

inline fn leading(words: Words) -> DoubleDouble { DoubleDouble.from_words([words[0], words[1]]) }

// Up to 2^-9, the late terms are under 2^-111 of the answer, and those after them under 2^-220.
const odd_terms = Polynomial<5, 6>.from(i => big_words.reciprocal<4>(2 * i + 3))

// These take an x that's at most about 2^-9 in size.
pub fn small_arctangent<T: Wide>(x: T) -> T { odd_series(x, x.mul(x).neg()) }
pub fn small_hyperbolic_arctangent<T: Wide>(x: T) -> T { odd_series(x, x.mul(x)) }

inline fn odd_series<T: Wide>(x: T, square: T) -> T {
  x.add(x.mul(square).mul(odd_terms.at(square)))
}
