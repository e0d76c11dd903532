// Sine and cosine at any precision. An angle is some whole steps, whose sine is in a table, plus a
// rest of at most half a step, whose series is short.

import math
import ./circle { quarter_turn }
import ./polynomial { Polynomial }
import ./reduction { Step, full_turn }
import ./wide { Wide }

// Whether an angle is already within half a step of zero. Reducing it could lose its low bits.
pub fn is_small(angle: F64) -> Bool { angle.abs() <= math.pi / (4.0 * quarter_turn) }

// The words of the sine of each step from zero to a right angle.
pub type SineTable<n> = [[F64; n]; quarter_turn + 1]

pub fn sine_table<n>() -> SineTable<n> {
  require n >= 2

  var sines = [[0.0; n]; quarter_turn + 1]
  for steps in 0..=quarter_turn { sines[steps] = circle.sine_words<n>(steps) }
  sines
}

// The sine and cosine of whole steps.
pub inline fn at_steps<n>(sines: SineTable<n>, steps: Step) -> ([F64; n], [F64; n]) {
  (look_up(sines, steps), look_up(sines, (steps + quarter_turn) % full_turn))
}

inline fn look_up<n>(sines: SineTable<n>, steps: Step) -> [F64; n] {
  half_turn = 2 * quarter_turn
  within_half = steps % half_turn
  size = sines[min(within_half, half_turn - within_half)]

  // A branch on the sign would often be mispredicted.
  sign = F64(1 - 2 * (steps / half_turn))
  var words = [0.0; n]
  for i in 0..n { words[i] = sign * size[i] }
  words
}

// (sin x - x) / x³ and (cos x - 1) / x², as polynomials in x². Within half a step, the late terms
// are under 2^-117, and the term after them is under 2^-231.
pub const sine_series = series_from(degree: 3)
pub const cosine_series = series_from(degree: 2)

fn series_from(degree: Size) -> Polynomial<5, 5> {
  Polynomial.from(i => circle.coefficient_words<4>(degree + 2 * i))
}

// Turns on by `rest` from an angle with this sine and cosine. quick_trig.stet has to take the same
// steps.
pub fn sin_cos<T: Wide>(sine: T, cosine: T, rest: T) -> (T, T) {
  square = rest.mul(rest)
  rest_sine = rest.add(rest.mul(square).mul(sine_series.at(square)))
  rest_cosine_less_one = square.mul(cosine_series.at(square))

  // The table's value is added last, so that the other roundings are of something smaller.
  (
    sine.add(cosine.mul(rest_sine).add(sine.mul(rest_cosine_less_one))),
    cosine.add(cosine.mul(rest_cosine_less_one).sub(sine.mul(rest_sine))),
  )
}
