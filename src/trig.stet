// Sine and cosine, for a double-double or a quad-double. An angle is some whole steps, whose sine
// is in a table, plus a rest of at most half a step, whose series needs few terms.

import math
import ./circle { quarter_turn }
import ./polynomial { Polynomial, is_first_term_enough }
import ./quad_words { Words }
import ./quick_trig
import ./reduction { Step, full_turn }
import ./wide { Wide }

const step = circle.step_words<4>()

pub inline fn sin_cos<T: Wide>(angle: T) -> (T, T) {
  rough = angle.to_float()
  if rough.is_nan() { return (angle, angle) }
  if is_first_term_enough(rough) { return (angle, T.from_int(1)) }

  (steps, rest) = if is_within_half_step(rough) {
    (0, angle)
  } else {
    (whole, fraction) = angle.in_steps()
    (whole, fraction.mul(T.from_four(step)))
  }

  (sine, cosine) = (sine_at(steps), sine_at((steps + quarter_turn) % full_turn))
  quick_trig.turn(sine, cosine, rest) else turn(T.from_four(sine), T.from_four(cosine), rest)
}

// Whether an angle is already within half a step of zero. Reducing it could lose its low bits.
fn is_within_half_step(angle: F64) -> Bool { angle.abs() <= math.pi / (4.0 * quarter_turn) }

// The sine of each step from zero to a right angle.
const sines = sine_table()

fn sine_table() -> [Words; quarter_turn + 1] {
  var table = [[0.0; 4]; quarter_turn + 1]
  for steps in 0..=quarter_turn { table[steps] = circle.sine_words<4>(steps) }
  table
}

inline fn sine_at(steps: Step) -> Words {
  half_turn = 2 * quarter_turn
  within_half = steps % half_turn
  size = sines[min(within_half, half_turn - within_half)]

  // A branch on the sign would often be mispredicted.
  sign = F64(1 - 2 * (steps / half_turn))
  [sign * size[0], sign * size[1], sign * size[2], sign * size[3]]
}

// Each series has this many early terms, and as many late ones. Within half a step, the late terms
// are under 2^-117, and the term after them is under 2^-231.
pub const term_count = 5

// (sin x - x) / x³ and (cos x - 1) / x², as polynomials in x².
pub const sine_series = series_from(degree: 3)
pub const cosine_series = series_from(degree: 2)

fn series_from(degree: Size) -> Polynomial<term_count, term_count> {
  Polynomial.from(i => circle.coefficient_words<4>(degree + 2 * i))
}

// Turns on by `rest` from an angle with this sine and cosine. quick_trig.turn has to take the same
// steps.
fn turn<T: Wide>(sine: T, cosine: T, rest: T) -> (T, T) {
  square = rest.mul(rest)
  (sine_sum, cosine_sum) = polynomial.both_at(sine_series, cosine_series, square)
  rest_sine = rest.add(rest.mul(square).mul(sine_sum))
  rest_cosine_less_one = square.mul(cosine_sum)

  // The table's value is added last, so that the other roundings are of something smaller.
  (
    sine.add(cosine.mul(rest_sine).add(sine.mul(rest_cosine_less_one))),
    cosine.add(cosine.mul(rest_cosine_less_one).sub(sine.mul(rest_sine))),
  )
}
