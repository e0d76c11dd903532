import multidouble { DoubleDouble, QuadDouble, Real }
import random
import ./bounds { is_close }
import ./cases { nearest }
import ./exact { Exact }
import ./exact_circle { nearest_right_angle, pi, sin_cos }
import ./numbers { dense_sample }
import ./samples { any_exponent, awkward_float }

// The bounds are those in README.md.
fn check_angle(long: QuadDouble) {
  (sine, cosine) = sin_cos(Exact.sum_of(long.words))
  expect is_close(long.sin().words, sine, 203) and is_close(long.cos().words, cosine, 203)

  short = long.to_double_double()
  (short_sine, short_cosine) = sin_cos(Exact.sum_of(short.words))
  expect is_close(short.sin().words, short_sine, 101)
    and is_close(short.cos().words, short_cosine, 101)
}

test "the sine and cosine of an ordinary angle are within the bound" (seed: Int) {
  var rng = random.new(seed)
  check_angle(dense_sample(edit rng, rng.between(-10, 6)))
}

test "the sine and cosine of a huge or tiny angle are within the bound" (seed: Int) {
  var rng = random.new(seed)
  check_angle(dense_sample(edit rng, any_exponent(edit rng)))
}

test "the sine and cosine are within the bound at each size where the series' later terms fade" {
  check_angle(QuadDouble.pi.mul(QuadDouble.from_float(each(1.0, -1.0).ldexp(each(-130..-45)))))
}

test "the sine and cosine are within the bound where one of them nearly vanishes" (seed: Int) {
  var rng = random.new(seed)
  check_angle(
    nearest(nearest_right_angle(Exact.of_float(awkward_float(edit rng, rng.between(0, 60)))))
  )
}

test "every step of the turn is right, at the edge where its series is worst" {
  half_steps = 2 * each(0..512) + 1
  check_angle(nearest(pi.mul(Exact.whole(half_steps)).scaled(-9).sub(Exact.power_of_two(-70))))
}

test "the hardest angles are within the bound" {
  // No double comes closer to a multiple of a right angle than this one.
  closest = 6381956970095103.0.ldexp(797)
  check_angle(QuadDouble.from_float(each(closest, F64.max_value(), 5e-324, (-1.0).ldexp(-500))))
}

fn digits_at(angle: F64) -> (Text, Text) {
  (sine, cosine) = QuadDouble.from_float(angle).sin_cos()
  (sine.to_exact_text(), cosine.to_exact_text())
}

test "the digits agree with bc's" {
  (sine, _) = digits_at(1.0)
  expect sine.starts_with("0.8414709848078965066525023216302989996225630607983710656727")
  (_, cosine) = digits_at(1.0.ldexp(1000))
  expect cosine.starts_with("0.9872460775989134842399017963294680056270379668341074928488")
}

fn at_zero<T: Real>() -> Bool { T.from_int(0).sin_cos() == (T.from_int(0), T.from_int(1)) }

test "zero gives exact answers, and NaN gives NaN" {
  expect at_zero<F64>() and at_zero<DoubleDouble>() and at_zero<QuadDouble>()
  nan = QuadDouble.from_float(F64.nan())
  expect nan.sin().is_nan() and nan.cos().is_nan()
  expect nan.to_double_double().sin().is_nan() and nan.to_double_double().cos().is_nan()
}
