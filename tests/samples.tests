// Inputs that are hard on rounding. Uniform random doubles almost never tie, carry or cancel.

import random { Rng }

// A double of either sign, whose size is from 2^exponent up to twice that.
pub fn awkward_float(edit rng: Rng, exponent: Int) -> F64 {
  one = 1 << 52
  mantissa = match rng.below(8) {
    0 => one
    1 => one + rng.below(4)
    2 => 2 * one - 1 - rng.below(4)
    3 => one + (1 << rng.below(52))
    4 => one + (rng.below(16) << 48)
    else => one + rng.below(one)
  }

  F64(if rng.chance(0.5) { mantissa } else { -mantissa }).ldexp(exponent - 52)
}
