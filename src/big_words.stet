// Exact conversions between a number's words and big integers. These are slow, so only constants
// use them.

import big { Integer }
import ./expansion

// Every double is a whole number of units, where a unit is 2^-unit_bits.
pub const unit_bits = 1074

// The sum of finite words, in units.
pub fn to_units(words: [F64]) -> Integer {
  var total = Integer.from_int(0)
  for word in words {
    (fraction, exponent) = word.frexp()
    mantissa = Integer.from_float(fraction.ldexp(53)) else panic("a word isn't finite")
    shift = exponent - 53 + unit_bits
    total = total.add(if shift >= 0 { mantissa.shl(shift) } else { mantissa.shr(-shift) })
  }

  total
}

// The first n words of a fraction, in normal form. Returns none if it's too large for them.
pub fn from_ratio<n>(numerator: Integer, denominator: Integer) -> [F64; n]? {
  require n >= 2

  divisor = denominator.shl(unit_bits)
  var rest = numerator.shl(unit_bits), words = [0.0; n]
  for i in 0..n {
    words[i] = try rest.divide_to_float(divisor)
    rest = rest.sub(to_units([words[i]]).mul(denominator))
  }

  if expansion.is_normal(words) { return words }

  // What's left over broke a tie, and now that it's dropped, the tie has to go to even.
  normal = expansion.round_sum<n, n>(words)
  if normal[0].is_nan() { none } else { normal }
}
