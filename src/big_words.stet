// Exact conversions between a number's words and big integers, and fixed-point arithmetic on those.
// These are slow, so only constants use them.

import big { Integer }
import ./expansion

// Every double is a whole number of units, where a unit is 2^-unit_bits.
pub const unit_bits = 1074

// The sum of finite words, in units.
pub fn to_units(words: [F64]) -> Integer {
  var total = Integer.from_int(0)
  for word in words {
    (fraction, exponent) = word.frexp()
    mantissa = Integer.from_float(fraction.ldexp(53)) else panic("a word isn't finite")
    shift = exponent - 53 + unit_bits
    total = total.add(if shift >= 0 { mantissa.shl(shift) } else { mantissa.shr(-shift) })
  }

  total
}

// The first n words of a fraction, in normal form. Returns none if it's too large for them.
pub fn from_ratio<n>(numerator: Integer, denominator: Integer) -> [F64; n]? {
  require n >= 2

  divisor = denominator.shl(unit_bits)
  var rest = numerator.shl(unit_bits), words = [0.0; n]
  for i in 0..n {
    words[i] = try rest.divide_to_float(divisor)
    rest = rest.sub(to_units([words[i]]).mul(denominator))
  }

  if expansion.is_normal(words) { return words }

  // What's left over broke a tie, and now that it's dropped, the tie has to go to even.
  normal = expansion.round_sum<n, n>(words)
  if normal[0].is_nan() { none } else { normal }
}

// The first n words of a number that has this many bits after its point.
pub fn to_words<n>(fixed: Integer, bits: Size) -> [F64; n] {
  require n >= 2

  from_ratio<n>(fixed, power_of_two(bits)) else panic("no constant here is large")
}

// The first n words of 1 / x.
pub fn reciprocal<n>(x: Int) -> [F64; n] {
  require n >= 2

  from_ratio<n>(Integer.from_int(1), Integer.from_int(x)) else panic("no constant here is large")
}

// The arctangent of a fraction that's well below 1, with this many bits after its point.
pub fn arctangent(numerator: Int, denominator: Int, bits: Size) -> Integer {
  odd_series(numerator, denominator, -1, bits)
}

pub fn hyperbolic_arctangent(numerator: Int, denominator: Int, bits: Size) -> Integer {
  odd_series(numerator, denominator, 1, bits)
}

// x + sign x³/3 + x⁵/5 + sign x⁷/7 + …
fn odd_series(numerator: Int, denominator: Int, sign: Int, bits: Size) -> Integer {
  var power = divided(power_of_two(bits).mul_int(numerator), denominator)
  var total = Integer.from_int(0), odd = 1
  while not power.is_zero() {
    total = total.add(divided(power, odd))
    power = divided(power.mul_int(sign * numerator * numerator), denominator * denominator)
    odd += 2
  }

  total
}

pub fn power_of_two(exponent: Size) -> Integer { Integer.from_int(1).shl(exponent) }

pub fn divided(x: Integer, divisor: Int) -> Integer {
  x.div_rem_truncated(Integer.from_int(divisor))?.quotient else panic("no divisor here is zero")
}
