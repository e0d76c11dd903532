// Inputs that are hard on rounding. Uniform random doubles almost never tie, carry or cancel.

import random { Rng }

// A double of either sign, whose size is from 2^exponent up to twice that.
pub fn awkward_float(edit rng: Rng, exponent: Int) -> F64 {
  one = 1 << 52
  mantissa = match rng.below(8) {
    0 => one
    1 => one + rng.below(4)
    2 => 2 * one - 1 - rng.below(4)
    3 => one + (1 << rng.below(52))
    4 => one + (rng.below(16) << 48)
    else => one + rng.below(one)
  }

  F64(if rng.chance(0.5) { mantissa } else { -mantissa }).ldexp(exponent - 52)
}

// Doubles that fall from 2^exponent by about a word at a time. They often tie, touch or leave gaps,
// and needn't be in normal form.
pub fn falling_floats<n>(edit rng: Rng, exponent: Int) -> [F64; n] {
  var floats = [0.0; n], place = exponent
  for i in 0..n {
    floats[i] = if i > 0 and rng.below(10) == 0 { 0.0 } else { awkward_float(edit rng, place) }
    place -= match rng.below(8) {
      0 | 1 => 53
      2 => rng.between(55, 120)
      else => 54
    }
  }

  floats
}

// The same floats as far as some word. That one is nudged or replaced, and the rest are new.
pub fn nearby_floats<n>(edit rng: Rng, floats: [F64; n]) -> [F64; n] {
  at = rng.below(n)
  (_, exponent) = floats[at].frexp()
  fresh = falling_floats<n>(edit rng, if floats[at] == 0.0 { -400 } else { exponent - 1 })

  var nearby = floats
  for i in at..n { nearby[i] = fresh[i - at] }
  if rng.chance(0.8) {
    nearby[at] = floats[at] + fresh[0].ldexp(-rng.between(1, 53))
  }

  nearby
}

// Pairs in normal form that cancel, where the quad-double formula for a sum gives words that look
// normal but are rounded the wrong way. Even among awkward pairs, only one in thousands does that.
pub const misleading_sums = [
  (
    [1.1451356485258972, 1.1102230246251562e-16, -3.0814879110251826e-33, -2.7527154975984795e-49],
    [-1.1451356485258981, 6.1629758220391561e-33, 5.9333827361141663e-49, 1.7328807031933399e-77],
  ),
  (
    [1.2439770889704216, -4.385053539743403e-34, 9.4955677457597977e-66, -3.8353330855909329e-82],
    [
      -1.2439770889704216, -5.5511151231283071e-17, -3.0814879110195774e-33,
      -1.1891362597925215e-49,
    ],
  ),
  (
    [1.9324569119253689, -8.271806125530274e-25, -7.9654595556622596e-59, -4.1180460715744227e-84],
    [-1.9324569119253698, 3.7870303573926088e-28, -1.3052721023201898e-44, -4.274699359555599e-75],
  ),
]

// An exponent from anywhere in the range of doubles, and often from near one of its ends.
pub fn any_exponent(edit rng: Rng) -> Int {
  match rng.below(4) {
    0 => rng.between(-1074, -750)
    1 => rng.between(1018, 1022)
    2 => rng.between(-3, 3)
    else => rng.between(-1074, 1022)
  }
}

// The same floats, or about one time in three a zero, a small whole number or just the first few.
pub fn sometimes_sparse<n>(edit rng: Rng, floats: [F64; n]) -> [F64; n] {
  var sparse = [0.0; n]
  match rng.below(12) {
    0 => {}
    1 => sparse[0] = F64(rng.between(-100, 100))
    2 | 3 => for i in 0..rng.between(1, n - 1) { sparse[i] = floats[i] }
    else => return floats
  }

  sparse
}

// 1, and then doubles that fall from 2^exponent.
pub fn next_to_one(edit rng: Rng, exponent: Int) -> [F64; 4] {
  [a, b, c] = falling_floats<3>(edit rng, exponent)
  [1.0, a, b, c]
}
