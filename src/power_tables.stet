// The constants of exponentials and logarithms. Like pi, they're worked out with big integers while
// the program is built.

import ./big_words { divided, hyperbolic_arctangent, power_of_two, to_words }
import ./quad_words { Words }

// A fixed-point number here has this many bits after its point. Rounding spoils under 20 of them.
const bits = 320

const fixed_ln_2 = hyperbolic_arctangent(1, 3, bits).mul_int(2)

// An exponent is measured in steps, of which this many double the answer.
pub const doubling = 256

// One step. It has a fifth word, since it's multiplied by up to 2^19.
pub const step = to_words<5>(divided(fixed_ln_2, doubling), bits)

// The exponential of each whole number of steps, short of a doubling.
pub const exponentials = exponential_table()

fn exponential_table() -> [Words; doubling] {
  // Each square root halves the number of steps.
  var factor = power_of_two(bits + 1)
  for _ in 0..doubling.trailing_zeros() { factor = factor.shl(bits).magnitude.sqrt().to_integer() }

  var table = [[0.0; 4]; doubling], value = power_of_two(bits)
  for steps in 0..doubling {
    table[steps] = to_words<4>(value, bits)
    value = value.mul(factor).shr(bits)
  }

  table
}

pub const ln_2 = to_words<4>(fixed_ln_2, bits)

// Logarithms are tabled from 3/4 to 3/2, at marks that divide each unit into this many parts.
pub const marks_per_unit = 256
pub const first_mark = marks_per_unit * 3 / 4

pub const logarithms = logarithm_table()

fn logarithm_table() -> [Words; first_mark + 1] {
  var table = [[0.0; 4]; first_mark + 1]
  for i in 0..=first_mark {
    mark = first_mark + i
    half = hyperbolic_arctangent(mark - marks_per_unit, mark + marks_per_unit, bits)
    table[i] = to_words<4>(half.mul_int(2), bits)
  }

  table
}

// 1 / n!
pub fn inverse_factorial(n: Int) -> Words {
  var value = power_of_two(bits)
  for factor in 2..=n { value = divided(value, factor) }
  to_words<4>(value, bits)
}
