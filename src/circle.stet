// Pi, worked out with big integers while the program is built, so that there are no digits to
// mistype.

import big { Integer }
import ./big_words

// A fixed-point number here has this many bits after its point. Rounding spoils under 20 of them.
const pi_bits = 1800

// Machin's formula.
const fixed_pi = inverse_arctangent(5).mul_int(16).sub(inverse_arctangent(239).mul_int(4))

pub fn pi_words<n>() -> [F64; n] {
  require n >= 2

  to_words<n>(fixed_pi, pi_bits)
}

// The arctangent of 1/x.
fn inverse_arctangent(x: Int) -> Integer {
  var power = divided(power_of_two(pi_bits), x), total = Integer.from_int(0), odd = 1
  while not power.is_zero() {
    total = total.add(divided(power, odd))
    power = divided(power, -x * x)
    odd += 2
  }

  total
}

fn power_of_two(exponent: Size) -> Integer { Integer.from_int(1).shl(exponent) }

fn divided(x: Integer, divisor: Int) -> Integer {
  x.div_rem_truncated(Integer.from_int(divisor))?.quotient else panic("no divisor here is zero")
}

fn to_words<n>(fixed: Integer, bits: Size) -> [F64; n] {
  require n >= 2

  big_words.from_ratio<n>(fixed, power_of_two(bits)) else panic("no constant here is large")
}
