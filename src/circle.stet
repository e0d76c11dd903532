// Pi, and the constants that come from it. They're worked out with big integers while the program
// is built, so that there are no digits to mistype.

import big { Integer, Nat }
import ./big_words { divided, power_of_two, to_words }

// A fixed-point number here has this many bits after its point. Rounding spoils under 20 of them.
const pi_bits = 2300

// Machin's formula.
const fixed_pi = big_words.arctangent(1, 5, pi_bits)
  .mul_int(16)
  .sub(big_words.arctangent(1, 239, pi_bits).mul_int(4))

pub fn pi_words<n>() -> [F64; n] {
  require n >= 2

  to_words<n>(fixed_pi, pi_bits)
}

// Angles are measured in steps, of which there are this many in a right angle.
pub const quarter_turn = 128

// One step, in radians.
pub fn step_words<n>() -> [F64; n] {
  require n >= 2

  to_words<n>(divided(fixed_pi, 2 * quarter_turn), pi_bits)
}

// The number of steps in a radian, times 2^bits and rounded down.
pub fn steps_per_radian(bits: Size) -> Nat {
  require bits <= pi_bits - 100

  steps = power_of_two(pi_bits + bits).mul_int(2 * quarter_turn)
  steps.div_rem_truncated(fixed_pi)?.quotient.magnitude else panic("pi isn't zero")
}

// The number of steps in a radian.
pub fn steps_per_radian_words<n>() -> [F64; n] {
  require n >= 2

  big_words.from_ratio<n>(power_of_two(pi_bits).mul_int(2 * quarter_turn), fixed_pi)
    else panic("no constant here is large")
}

// The sines are worked out to this many bits, and the last of them are then rounded off. That makes
// the sine of a right angle exactly 1.
const sine_bits = 400
const spare_bits = 64

const fixed_sines = List.filled_by(quarter_turn + 1, steps => fixed_sine(steps))

// The sine of a whole number of steps, up to a right angle.
pub fn sine_words<n>(steps: Int) -> [F64; n] {
  require n >= 2, 0 <= steps <= quarter_turn

  to_words<n>(fixed_sines[steps], sine_bits - spare_bits)
}

fn fixed_sine(steps: Int) -> Integer {
  angle = divided(fixed_pi.shr(pi_bits - sine_bits).mul_int(steps), 2 * quarter_turn)
  square = angle.mul(angle).shr(sine_bits)
  var term = angle, total = power_of_two(spare_bits - 1), degree = 1
  while not term.is_zero() {
    total = total.add(term)
    degree += 2
    term = divided(term.mul(square).shr(sine_bits), -degree * (degree - 1))
  }

  total.shr(spare_bits)
}

// Arctangents are tabled from 0 to 1, at marks that divide that into this many parts.
pub const mark_count = 256

const arctangent_bits = 320

pub fn arctangent_table() -> [[F64; 4]; mark_count + 1] {
  var table = [[0.0; 4]; mark_count + 1], angle = Integer.from_int(0)
  for mark in 1..=mark_count {
    // The angle between two marks has a small tangent, so its series is short.
    denominator = mark_count * mark_count + mark * (mark - 1)
    angle = angle.add(big_words.arctangent(mark_count, denominator, arctangent_bits))
    table[mark] = to_words<4>(angle, arctangent_bits)
  }

  table
}

// The coefficient of x^degree in the series for the sine if that's odd, or else for the cosine.
pub fn coefficient_words<n>(degree: Size) -> [F64; n] {
  require n >= 2

  var factorial = Integer.from_int(1)
  for factor in 2..=degree { factorial = factorial.mul_int(factor) }
  sign = Integer.from_int(if degree % 4 < 2 { 1 } else { -1 })
  big_words.from_ratio<n>(sign, factorial) else panic("no constant here is large")
}
