// Inputs that are hard on rounding. Uniform random doubles almost never tie, carry or cancel.

import random { Rng }

// A double of either sign, whose size is from 2^exponent up to twice that.
pub fn awkward_float(edit rng: Rng, exponent: Int) -> F64 {
  one = 1 << 52
  mantissa = match rng.below(8) {
    0 => one
    1 => one + rng.below(4)
    2 => 2 * one - 1 - rng.below(4)
    3 => one + (1 << rng.below(52))
    4 => one + (rng.below(16) << 48)
    else => one + rng.below(one)
  }

  F64(if rng.chance(0.5) { mantissa } else { -mantissa }).ldexp(exponent - 52)
}

// Doubles that fall from 2^exponent by about a word at a time. They often tie, touch or leave gaps,
// and needn't be in normal form.
pub fn falling_floats<n>(edit rng: Rng, exponent: Int) -> [F64; n] {
  var floats = [0.0; n], place = exponent
  for i in 0..n {
    floats[i] = if i > 0 and rng.below(10) == 0 { 0.0 } else { awkward_float(edit rng, place) }
    place -= match rng.below(8) {
      0 | 1 => 53
      2 => rng.between(55, 120)
      else => 54
    }
  }

  floats
}

// The same floats as far as some word. That one is nudged or replaced, and the rest are new.
pub fn nearby_floats<n>(edit rng: Rng, floats: [F64; n]) -> [F64; n] {
  at = rng.below(n)
  (_, exponent) = floats[at].frexp()
  fresh = falling_floats<n>(edit rng, if floats[at] == 0.0 { -400 } else { exponent - 1 })

  var nearby = floats
  for i in at..n { nearby[i] = fresh[i - at] }
  if rng.chance(0.8) {
    nearby[at] = floats[at] + fresh[0].ldexp(-rng.between(1, 53))
  }

  nearby
}

// An exponent from anywhere in the range of doubles, and often from near one of its ends.
pub fn any_exponent(edit rng: Rng) -> Int {
  match rng.below(4) {
    0 => rng.between(-1074, -750)
    1 => rng.between(1018, 1022)
    2 => rng.between(-3, 3)
    else => rng.between(-1074, 1022)
  }
}

// The same floats, or about one time in three a zero, a small whole number or just the first few.
pub fn sometimes_short<n>(edit rng: Rng, floats: [F64; n]) -> [F64; n] {
  var short = [0.0; n]
  match rng.below(12) {
    0 => {}
    1 => short[0] = F64(rng.between(-100, 100))
    2 | 3 => for i in 0..rng.between(1, n - 1) { short[i] = floats[i] }
    else => return floats
  }

  short
}

// Whether two numbers have the same words, or are both NaN. A zero's sign means nothing.
pub fn is_same<n>(a: [F64; n], b: [F64; n]) -> Bool { a == b or (a[0].is_nan() and b[0].is_nan()) }
