// The exact value of a double, and what the proofs take for granted about the processor.
//
// Stet's floats are IEEE 754's, but its prover only knows a bound on their rounding. So the proofs
// here start from `is_ieee()`, which says just how they round. ieee.tests tries that on real runs.

import ./multiples { multiple, shifted_power, size }
import ./rounding { fits, is_double, least, rounded, stays }

// A finite double, as a count of 2^-1074.
pub spec fn units(x: F64) -> Int {
  opaque

  (if x.bits() >> 63 == 1 { -mantissa(x) } else { mantissa(x) }) * scale(x)
}

spec fn field(x: F64) -> Int { Int((x.bits() >> 52) & 0x7ff) }

spec fn mantissa(x: F64) -> Int {
  Int(x.bits() & 0xf_ffff_ffff_ffff) + if field(x) == 0 { 0 } else { 1 << 52 }
}

spec fn scale(x: F64) -> Int { 1 << max(field(x) - 1, 0) }

// A finite double, and the true product of two, as counts of 2^-2148.
pub spec fn value(x: F64) -> Int { units(x) * least() }
pub spec fn true_product(x: F64, y: F64) -> Int { units(x) * units(y) }

// 2^1024, the first number that's too large for a double.
pub spec fn limit() -> Int { 1 << (2148 + 1024) }

// Whether `answer` is `exact`, correctly rounded. It isn't finite if that's too large.
pub spec fn is_rounding(answer: F64, exact: Int) -> Bool {
  answer.is_finite() == (size(rounded(exact)) < limit())
    and (not answer.is_finite() or value(answer) == rounded(exact))
}

// What IEEE 754 says of `x + y`, `x * y` and `x.mul_add(y, z)`.
pub spec fn obeys_ieee(x: F64, y: F64, z: F64) -> Bool {
  if not (x.is_finite() and y.is_finite()) { return not x.mul_add(y, z).is_finite() }

  is_rounding(x + y, value(x) + value(y))
    and is_rounding(x * y, true_product(x, y))
    and if z.is_finite() {
      is_rounding(x.mul_add(y, z), true_product(x, y) + value(z))
    } else {
      not x.mul_add(y, z).is_finite()
    }
}

pub spec fn is_ieee() -> Bool {
  opaque

  every x: F64 {
    every y: F64 {
      every z: F64 { obeys_ieee(x, y, z) }
    }
  }
}

// If the condition were false, everything would follow from it. So the tests call this.
pub fn try_ieee(x: F64, y: F64, z: F64) {
  tested claim obeys_ieee(x, y, z)
}

pub proof fn has_a_value(x: F64) {
  require x.is_finite()
  claim is_double(value(x)) and rounded(value(x)) == value(x) and size(value(x)) < limit()

  unfold units(x)
  step = 1 << (max(field(x) - 1, 0) + 1074)
  shifted_power(max(field(x) - 1, 0) + 1074)
  shift_of_sum(max(field(x) - 1, 0), 1074)
  multiple(step, mantissa(x))
  multiple(step, -mantissa(x))
  mul_monotonic(mantissa(x), (1 << 53) - 1, step)
  shifts_double(max(field(x) - 1, 0) + 1074, 2046 + 1074)

  // These two keep the search short.
  prove size(value(x)) == mantissa(x) * step
  prove size(value(x)) <= ((1 << 53) - 1) * step and 2 * step <= 1 << (2046 + 1074)
  fits(step, value(x))
  stays(value(x))
}

pub proof fn signs(x: F64) {
  require x.is_finite()
  claim units(-x) == -units(x) and units(x.abs()) == size(units(x))
  claim (x < 0.0) == (units(x) < 0) and (x == 0.0) == (units(x) == 0)
}

proof fn shifts_double(low: Int, high: Int) {
  require 0 <= low < high
  claim 2 * (1 << low) <= 1 << high

  if low + 1 < high { shifts_double(low, high - 1) }
}

proof fn fields_rise(x: F64, y: F64) {
  require 0.0 < x < y, y.is_finite()
  claim field(x) < field(y) or (field(x) == field(y) and mantissa(x) < mantissa(y))
}

proof fn positives_rise(x: F64, y: F64) {
  require 0.0 < x < y, y.is_finite()
  claim units(x) < units(y)

  prove units(x) == mantissa(x) * scale(x) by { unfold units(x) }
  prove units(y) == mantissa(y) * scale(y)

  fields_rise(x, y)
}

pub proof fn compares(x: F64, y: F64) {
  require x.is_finite(), y.is_finite()
  claim (x < y) == (units(x) < units(y)) and (x == y) == (units(x) == units(y))

  signs(x)
  signs(y)
  if 0.0 < x < y { positives_rise(x, y) }
  if 0.0 < y < x { positives_rise(y, x) }
  if x < y < 0.0 { positives_rise(-y, -x) }
  if y < x < 0.0 { positives_rise(-x, -y) }
}

pub proof fn adds(x: F64, y: F64) {
  require is_ieee(), x.is_finite(), y.is_finite()
  claim is_rounding(x + y, value(x) + value(y))

  unfold is_ieee()
}

pub proof fn subtracts(x: F64, y: F64) {
  require is_ieee(), x.is_finite(), y.is_finite()
  claim is_rounding(x - y, value(x) - value(y))

  signs(y)
  adds(x, -y)
  prove identical(x - y, x + -y)
}

pub proof fn multiplies(x: F64, y: F64) {
  require is_ieee(), x.is_finite(), y.is_finite()
  claim is_rounding(x * y, true_product(x, y))

  unfold is_ieee()
  prove obeys_ieee(x, y, 0.0)
}

pub proof fn fuses(x: F64, y: F64, z: F64) {
  require is_ieee()
  claim if x.is_finite() and y.is_finite() and z.is_finite() {
    is_rounding(x.mul_add(y, z), true_product(x, y) + value(z))
  } else {
    not x.mul_add(y, z).is_finite()
  }
}
