// Sine and cosine at any precision. An angle is some whole steps, whose sine is in a table, plus a
// rest of at most half a step, whose series is short.

import math
import ./circle { quarter_turn }
import ./real { Real }
import ./reduction { Step, full_turn }

// Whether an angle is already within half a step of zero. Reducing it could lose its low bits.
pub fn is_small(angle: F64) -> Bool { angle.abs() <= math.pi / (4.0 * quarter_turn) }

// The words of the sine of each step from zero to a right angle.
pub type SineTable<n> = [[F64; n]; quarter_turn + 1]

pub fn sine_table<n>() -> SineTable<n> {
  require n >= 2

  var sines = [[0.0; n]; quarter_turn + 1]
  for steps in 0..=quarter_turn { sines[steps] = circle.sine_words<n>(steps) }
  sines
}

// The sine and cosine of whole steps.
pub inline fn at_steps<n>(sines: SineTable<n>, steps: Step) -> ([F64; n], [F64; n]) {
  (look_up(sines, steps), look_up(sines, (steps + quarter_turn) % full_turn))
}

inline fn look_up<n>(sines: SineTable<n>, steps: Step) -> [F64; n] {
  half_turn = 2 * quarter_turn
  within_half = steps % half_turn
  size = sines[min(within_half, half_turn - within_half)]

  // A branch on the sign would often be mispredicted.
  sign = F64(1 - 2 * (steps / half_turn))
  var words = [0.0; n]
  for i in 0..n { words[i] = sign * size[i] }
  words
}

// Turns on by `rest` from an angle with this sine and cosine. Given x², `sum_series` returns
// (sin x - x) / x³ and (cos x - 1) / x². quick_trig.stet has to take the same steps.
pub fn sin_cos<T: Real>(sine: T, cosine: T, rest: T, sum_series: fn(T) -> (T, T)) -> (T, T) {
  square = rest.mul(rest)
  (sine_series, cosine_series) = sum_series(square)
  rest_sine = rest.add(rest.mul(square).mul(sine_series))
  rest_cosine_less_one = square.mul(cosine_series)

  // The table's value is added last, so that the other roundings are of something smaller.
  (
    sine.add(cosine.mul(rest_sine).add(sine.mul(rest_cosine_less_one))),
    cosine.add(cosine.mul(rest_cosine_less_one).sub(sine.mul(rest_sine))),
  )
}

// Some consecutive coefficients of the two series. They're summed side by side, so that the
// processor can work on one while it waits for the other.
pub type Series<T: Plain, count> { sine: [T; count], cosine: [T; count] }

// The cosine's terms start at `first_degree`, and the sine's at the next.
pub fn Series.from(first_degree: Size, coefficient: fn(Size) -> T) -> Series<T, count> {
  var sine = [coefficient(first_degree + 1); count], cosine = [coefficient(first_degree); count]
  for i in 1..count {
    cosine[i] = coefficient(first_degree + 2 * i)
    sine[i] = coefficient(first_degree + 2 * i + 1)
  }

  Series { sine, cosine }
}

// The sine's sum and the cosine's, as polynomials in `square`.
pub fn Series.sum<T: Real, count>(self, square: T) -> (T, T) {
  require count >= 1

  @sum_first(count - 1, square, @sine[count - 1], @cosine[count - 1])
}

// The same, where the series go on with later terms whose sums are given.
pub fn Series.sum_before<T: Real, count>(
  self,
  square: T,
  later_sine: T,
  later_cosine: T,
) -> (T, T) {
  @sum_first(count, square, later_sine, later_cosine)
}

inline fn Series.sum_first<T: Real, count>(
  self,
  terms: Size,
  square: T,
  later_sine: T,
  later_cosine: T,
) -> (T, T) {
  require terms <= count

  var sine = later_sine, cosine = later_cosine
  for i in reverse 0..terms {
    sine = sine.mul(square).add(@sine[i])
    cosine = cosine.mul(square).add(@cosine[i])
  }

  (sine, cosine)
}
