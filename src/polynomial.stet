// The first terms of a power series, for a double-double or a quad-double.

import ./double_double { DoubleDouble }
import ./quad_double { QuadDouble }
import ./quad_words { Words }
import ./real { Real }
import ./wide { Wide, first_two, padded }

const first_term_limit = 1.0.ldexp(-110)

// Whether x² is under 2^-220, so that a series can stop at x. That keeps its later terms from being
// subnormal, which a processor is very slow at.
pub inline fn is_first_term_enough(x: F64) -> Bool { x.abs() < first_term_limit }

// The coefficients of a power series, from its constant up. The late terms have to come to under
// 2^-110 of the answer that the series is for. Then a double-double can leave them out, and two
// words of them are enough for a quad-double.
pub data Polynomial<early_count, late_count> {
  early: [QuadDouble; early_count],
  late: [DoubleDouble; late_count],
}

pub fn Polynomial.from(coefficient: fn(Int) -> Words) -> Polynomial<early_count, late_count> {
  var early = [QuadDouble.from_int(0); early_count], late = [DoubleDouble.from_int(0); late_count]
  for i in 0..early_count { early[i] = QuadDouble.from_words(coefficient(i)) }
  for i in 0..late_count { late[i] = leading(coefficient(early_count + i)) }
  Polynomial { early, late }
}

pub fn Polynomial.at<early_count, late_count, T: Wide>(self, x: T) -> T {
  var total = @late_sum(x)
  for term in reverse @early { total = total.mul(x).add(T.from_quad(term)) }
  total
}

// `first.at(x)` and `second.at(x)`. They're summed side by side, so that the processor can work on
// one while it waits for the other.
pub inline fn both_at<early_count, late_count, T: Wide>(
  first: Polynomial<early_count, late_count>,
  second: Polynomial<early_count, late_count>,
  x: T,
) -> (T, T) {
  var first_total = first.late_sum(x), second_total = second.late_sum(x)
  for i in reverse 0..early_count {
    first_total = first_total.mul(x).add(T.from_quad(first.early[i]))
    second_total = second_total.mul(x).add(T.from_quad(second.early[i]))
  }

  (first_total, second_total)
}

inline fn Polynomial.late_sum<early_count, late_count, T: Wide>(self, x: T) -> T {
  if T.precision == DoubleDouble.precision { return T.from_int(0) }

  short = leading(x.four_words())
  var total = @late[late_count - 1]
  for term in reverse @late[..late_count - 1] { total = total.mul(short).add(term) }
  T.from_four(padded(total.words))
}

inline fn leading(words: Words) -> DoubleDouble { DoubleDouble.from_words(first_two(words)) }
