import math
import multidouble { DoubleDouble, QuadDouble, Real }
import random
import ./bounds { is_close }
import ./cases { expect_exactly, expect_figure, expect_nan, two_to }
import ./exact { Exact }
import ./exact_circle { angle_near }
import ./numbers { sample }
import ./samples { any_exponent, falling_floats, nearby_floats }

// Returns the answer, once it has checked the rules that don't need the true one.
fn angle_to<T: Real>(x: T, y: T) -> T {
  angle = y.atan2(x)
  expect T.pi.neg() <= angle <= T.pi and angle.wrap_angle() == angle
  angle
}

fn is_angle(answer: [F64], x: [F64], y: [F64], bits: Int) -> Bool {
  if x[0] == 0.0 and y[0] == 0.0 { return answer[0] == 0.0 }

  // Pi and -pi point the same way, so only this tells them apart.
  if answer[0] != 0.0 and (answer[0] < 0.0) != (y[0] < 0.0) { return false }
  truth = angle_near(Exact.sum_of(answer), Exact.sum_of(x), Exact.sum_of(y)) else return false
  is_close(answer, truth, bits)
}

// The bounds are those in README.md.
fn check_point(x: QuadDouble, y: QuadDouble) {
  expect is_angle(angle_to(x, y).words, x.words, y.words, 202)
  (short_x, short_y) = (x.to_double_double(), y.to_double_double())
  expect is_angle(angle_to(short_x, short_y).words, short_x.words, short_y.words, 100)
  _ = angle_to(x.to_float(), y.to_float())
}

test "the angle of a point of any size is within the bound" (seed: Int) {
  var rng = random.new(seed)
  size = any_exponent(edit rng)
  check_point(sample(edit rng, size), sample(edit rng, min(size + rng.between(-10, 10), 1022)))
  check_point(sample(edit rng, size), sample(edit rng, any_exponent(edit rng)))
}

test "the angle of a point next to an axis or a diagonal is within the bound" (seed: Int) {
  var rng = random.new(seed)
  floats = falling_floats<4>(edit rng, 0)
  near = QuadDouble.from_words(nearby_floats(edit rng, floats))
  far = QuadDouble.from_words(floats)
  for other in [near, near.neg(), sample(edit rng, -rng.below(230))] {
    check_point(far, other)
    check_point(other, far)
  }
}

test "every mark of the table is right, at the edges where the series is worst" {
  slope = F64(2 * each(0..256) + 1) / 512.0 + each(-1.0, 1.0) * two_to(-45)
  check_point(QuadDouble.pi, QuadDouble.pi.mul(QuadDouble.from_float(slope)))
}

test "the angles at the ends of the range are within the bound" {
  check_point(
    QuadDouble.from_float(each(0.0, 5e-324, -1.5e-323, F64.max_value(), -F64.max_value())),
    QuadDouble.from_float(each(0.0, 5e-324, -1.5e-323, 3.0, -F64.max_value())),
  )
}

test "the angles of points just off the x axis are within the bound" {
  x = QuadDouble.from_int(each(1, -1))
  check_point(x, x.mul(QuadDouble.from_float(two_to(-500))))
}

test "an angle is within the bound where its series' later terms fade, at any distance" {
  x = QuadDouble.from_float(each(1.0, -1.0, two_to(-150), -two_to(-900)))
  check_point(x, x.mul(QuadDouble.pi).mul(QuadDouble.from_float(two_to(each(-130..-45)))))
}

fn angle_of(x: F64, y: F64) -> (DoubleDouble, QuadDouble) {
  (
    DoubleDouble.from_float(y).atan2(DoubleDouble.from_float(x)),
    QuadDouble.from_float(y).atan2(QuadDouble.from_float(x)),
  )
}

test "worked cases of angles" {
  size = two_to(each(0, 1000, -1070))
  expect_figure(
    angle_of(-3.0 * size, 4.0 * size),
    "2.214297435588181006034130920357074080140095290802865293e0",
  )
  expect_figure(
    angle_of(1.0, two_to(-400)),
    "3.872591914849318272818030633286351847570219192048790865e-121",
  )

  (short, long) = angle_of(-1.0, -two_to(-400))
  expect_figure((short, long), "-3.141592653589793238462643383279502884197169399375105821e0")
  expect short >= DoubleDouble.pi.neg() and long >= QuadDouble.pi.neg()
}

fn knows_the_x_axis<T: Real>() -> Bool {
  zero = T.from_int(0)
  [zero, zero.neg()].all(y => {
    angle_to(T.from_int(-1), y) == T.pi
      and [zero, zero.neg(), T.from_int(5)].all(x => angle_to(x, y) == zero)
  })
}

test "the negative x axis is at pi, and the origin and the rest of that axis at 0" {
  expect knows_the_x_axis<DoubleDouble>() and knows_the_x_axis<QuadDouble>()
}

test "an angle that's far too small is 0, and NaN gives NaN" {
  expect_exactly(angle_of(1e300, each(1e-300, -1e-300)), "0")
  expect_nan(angle_of(F64.nan(), each(0.0, 1.0)))
  expect_nan(angle_of(each(0.0, -1.0), F64.nan()))
}

test "a double keeps its own angles" {
  expect angle_to(-1.0, 0.0) == math.pi and angle_to(-1.0, -0.0) == -math.pi
  expect angle_to(-F64.infinity(), 1.0) == math.pi and angle_to(3.0, 4.0) == F64.atan2(4.0, 3.0)
}
