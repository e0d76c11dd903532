// Sine and cosine in their plainest form. The package has to give the same words.

import math
import multidouble { DoubleDouble, QuadDouble, Real }
import ../../src/circle { coefficient_words, sine_words, step_words }
import ../../src/reduction { Reduced }

const short_step = DoubleDouble.from_words(step_words<2>())
const short_sines = List.filled_by(129, steps => DoubleDouble.from_words(sine_words<2>(steps)))
const short_terms = List.filled_by(22, k => DoubleDouble.from_words(coefficient_words<2>(k)))

const long_step = QuadDouble.from_words(step_words<4>())
const long_sines = List.filled_by(129, steps => QuadDouble.from_words(sine_words<4>(steps)))
const long_terms = List.filled_by(12, k => QuadDouble.from_words(coefficient_words<4>(k)))

pub fn short_sin_cos(x: DoubleDouble) -> (DoubleDouble, DoubleDouble) {
  if is_within_half_step(x) { return sin_cos(short_sines, 0, x, short_series) }
  Reduced { steps, fraction } = reduction.reduce(x.words)
  sin_cos(short_sines, steps, DoubleDouble.from_words(fraction).mul(short_step), short_series)
}

pub fn long_sin_cos(x: QuadDouble) -> (QuadDouble, QuadDouble) {
  if is_within_half_step(x) { return sin_cos(long_sines, 0, x, long_series) }
  Reduced { steps, fraction } = reduction.reduce(x.words)
  sin_cos(long_sines, steps, QuadDouble.from_words(fraction).mul(long_step), long_series)
}

fn is_within_half_step<T: Real>(x: T) -> Bool { x.to_float().abs() <= math.pi / 512.0 }

fn short_series(square: DoubleDouble, degree: Int) -> DoubleDouble {
  var total = short_terms[degree + 8]
  for i in reverse 0..4 { total = total.mul(square).add(short_terms[degree + 2 * i]) }
  total
}

fn long_series(square: QuadDouble, degree: Int) -> QuadDouble {
  var total = QuadDouble.from_double_double(short_series(square.to_double_double(), degree + 10))
  for i in reverse 0..5 { total = total.mul(square).add(long_terms[degree + 2 * i]) }
  total
}

fn sin_cos<T: Real>(sines: [T], steps: Int, rest: T, series: fn(T, Int) -> T) -> (T, T) {
  square = rest.mul(rest)
  rest_sine = rest.add(rest.mul(square).mul(series(square, 3)))
  rest_cosine_less_one = square.mul(series(square, 2))
  sine = look_up(sines, steps)
  cosine = look_up(sines, (steps + 128) % 512)
  (
    sine.add(cosine.mul(rest_sine).add(sine.mul(rest_cosine_less_one))),
    cosine.add(cosine.mul(rest_cosine_less_one).sub(sine.mul(rest_sine))),
  )
}

fn look_up<T: Real>(sines: [T], steps: Int) -> T {
  size = sines[min(steps % 256, 256 - steps % 256)]
  if steps < 256 { size } else { size.neg() }
}
