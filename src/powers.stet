// Exponentials, logarithms and powers, for a double-double or a quad-double.

import ./arctangent
import ./error_free { two_product }
import ./polynomial { Polynomial, is_first_term_enough }
import ./power_tables { doubling, exponentials, first_mark, ln_2, logarithms, marks_per_unit, step }
import ./quad_words { Words }
import ./wide { Wide, times_two_to }

// From these on, an exponential is over the largest double, or under half of the smallest.
const greatest_exponent = 710.0
const least_exponent = -746.0

// (e^x - 1) / x. Within half a step, the late terms add under 2^-116 to e^x, and those after them
// under 2^-223.
const growth = Polynomial<9, 8>.from(i => power_tables.inverse_factorial(i + 1))

pub fn exp<T: Wide>(x: T) -> T {
  if is_first_term_enough(x.to_float()) { T.from_int(1).add(x) } else { exp_by_steps(x) }
}

// x is some whole steps, whose exponential is in a table, plus a rest of at most half a step.
fn exp_by_steps<T: Wide>(x: T) -> T {
  rough = x.to_float()
  if rough < least_exponent { return T.from_int(0) }
  if not (rough < greatest_exponent) { return T.from_float(F64.nan()) }

  // The product with the step's first word is exact, so all that's rounded is far smaller than x.
  steps = (rough / step[0]).round()
  (high, low) = two_product(steps, step[0])
  later = T.from_float(steps).mul(T.from_four([step[1], step[2], step[3], step[4]]))
  rest = x.sub(T.from_four([high, low, 0.0, 0.0])).sub(later)

  // The table's value is added last, so that the other roundings are of something smaller.
  count = steps.to_int() else panic("the exponent is in range")
  start = T.from_four(exponentials[count.floor_mod(doubling)])
  times_two_to(start.add(start.mul(rest).mul(growth.at(rest))), count.floor_div(doubling))
}

// This near 1, ln x is x - 1 to more bits than a number has.
const linear_ln_limit = 1.0.ldexp(-240)

// x is a power of two, times a mark whose logarithm is in a table, times a ratio that's nearly 1.
// Next to 1 the first two are exactly 1, so nothing cancels.
pub fn ln<T: Wide>(x: T) -> T {
  if not (x.to_float() > 0.0) { return T.from_float(F64.nan()) }

  (fraction, exponent) = x.to_float().frexp()
  doublings = if fraction < 0.75 { exponent - 1 } else { exponent }
  mantissa = times_two_to(x, -doublings)
  marks = (mantissa.to_float() * marks_per_unit).round()
  mark = T.from_float(marks / marks_per_unit)
  gap = mantissa.sub(mark)

  // Halving a tiny gap could lose bits to underflow, which a huge power would then magnify.
  if x.to_float() == 1.0 and gap.to_float().abs() < linear_ln_limit { return gap }

  // The logarithm of a / b is twice the hyperbolic arctangent of (a - b) / (a + b).
  half = arctangent.hyperbolic(gap.div(mantissa.add(mark)))
  count = marks.to_int() else panic("the mantissa is from 3/4 to 3/2")
  of_mantissa = T.from_four(logarithms[count - first_mark]).add(half.add(half))
  T.from_int(doublings).mul(T.from_four(ln_2)).add(of_mantissa)
}

// Apart from its edges, a power takes the first of these routes that fits. The first three give the
// exact powers that README.md lists.
//
//     y is one half                       the square root
//     y is whole, and from 1 to 200       by_squaring
//     y is whole, x is ± a power of two   by_doubling, if a double holds the answer
//     anything else                       by_logarithm
pub fn pow<T: Wide>(x: T, y: T) -> T {
  (base, exponent) = (x.to_float(), y.to_float())
  if base.is_nan() or exponent.is_nan() { return T.from_float(F64.nan()) }
  if y == T.from_float(0.5) { return x.sqrt() }
  if base == 0.0 { return T.from_float(power_of_zero(exponent)) }
  if is_whole(y.four_words()) { return whole_power(x, y) }
  if base < 0.0 { T.from_float(F64.nan()) } else { by_logarithm(x, y, is_negative: false) }
}

fn power_of_zero(exponent: F64) -> F64 {
  if exponent > 0.0 { 0.0 } else if exponent == 0.0 { 1.0 } else { F64.nan() }
}

// The words don't overlap, so one word's fraction can't make up for another's.
fn is_whole(words: Words) -> Bool { not words.any(word => word.floor() != word) }

// At most one of a whole number's words is odd.
fn is_odd(words: Words) -> Bool { words.any(word => (word / 2.0).floor() != word / 2.0) }

// A higher power of a whole number is either 0, 1, -1 or too large to have to be exact.
const most_factors = 200.0

// Takes a whole y, and an x that isn't zero.
fn whole_power<T: Wide>(x: T, y: T) -> T {
  exponent = y.to_float()
  if exponent == 0.0 { return T.from_int(1) }
  if 0.0 < exponent <= most_factors {
    return by_squaring(x, exponent.to_int() else panic("the exponent is small"))
  }

  is_negative = x.to_float() < 0.0 and is_odd(y.four_words())
  size = by_doubling(x, exponent) else return by_logarithm(x, y, is_negative)
  T.from_float(if is_negative { -size } else { size })
}

// It's exact for a whole x, while the answer is below 2^100 or 2^200. A product of whole numbers
// has whole words, and at that size its bound keeps it well within 1 of the truth.
fn by_squaring<T: Wide>(x: T, factors: Int) -> T {
  require factors >= 1

  var power = x
  for bit in reverse 0..u64(factors).bit_width() - 1 {
    power = power.mul(power)
    if (factors >> bit) & 1 == 1 { power = power.mul(x) }
  }

  power
}

// The exact size of a whole power, if x's size is a power of two and a double holds the answer. An
// exponent with a second word is so large that only the powers of 1 and -1 are in range.
fn by_doubling<T: Wide>(x: T, exponent: F64) -> F64? {
  (fraction, place) = x.to_float().frexp()
  if fraction.abs() != 0.5 or x != T.from_float(x.to_float()) { return none }

  doublings = try (F64(place - 1) * exponent).to_int(-1074, 1023)
  1.0.ldexp(doublings)
}

// The answer's size is e^(y ln |x|). One that's in range magnifies the error of that logarithm and
// product up to 710 times.
inline fn by_logarithm<T: Wide>(x: T, y: T, is_negative: Bool) -> T {
  logarithm = ln(x.abs())

  // A product that overflows has lost its sign, so the doubles say whether the answer vanishes.
  if y.to_float() * logarithm.to_float() < least_exponent { return T.from_int(0) }

  // For a product below 2^-110, `exp` gives just 1 plus the product. That's within the bound, but a
  // power keeps the later terms, which show in the last words of one such as 2 to the 1e-40.
  size = exp_by_steps(y.mul(logarithm))
  if is_negative { size.neg() } else { size }
}
