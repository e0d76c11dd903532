import math
import multidouble { DoubleDouble, QuadDouble, Real }
import random
import ./bounds { is_close }
import ./cases { expect_figure, expect_nan, nearest, two_to }
import ./exact { Exact }
import ./exact_circle { pi, split }
import ./numbers { dense_sample }
import ./samples { any_exponent, awkward_float }

// Returns the answer, once it has checked the rules that don't need the true one.
fn wrapped<T: Real>(angle: T) -> T {
  answer = angle.wrap_angle()
  expect T.pi.neg() <= answer <= T.pi and answer.wrap_angle() == answer
  answer
}

fn true_wrap(angle: [F64], held_pi: [F64]) -> Exact {
  exact = Exact.sum_of(angle)
  if exact.abs().is_at_most(Exact.sum_of(held_pi)) { exact } else { split(exact, pi.scaled(1)).1 }
}

// The bounds are those in README.md.
fn check_wrap(long: QuadDouble) {
  (short, double) = (long.to_double_double(), long.to_float())
  expect is_close(wrapped(long).words, true_wrap(long.words, QuadDouble.pi.words), 202)
  expect is_close(wrapped(short).words, true_wrap(short.words, DoubleDouble.pi.words), 100)
  expect is_close([wrapped(double)], true_wrap([double], [math.pi]), 50)
}

test "an angle of any size is wrapped within the bound" (seed: Int) {
  var rng = random.new(seed)
  check_wrap(dense_sample(edit rng, rng.between(0, 40)))
  check_wrap(dense_sample(edit rng, any_exponent(edit rng)))
}

// Next to a whole turn the answer nearly vanishes, and next to a half turn its sign is in doubt.
test "an angle next to a multiple of pi is wrapped within the bound" (seed: Int) {
  var rng = random.new(seed)
  for most_bits in [4, 60, 220] {
    angle = Exact.of_float(awkward_float(edit rng, rng.between(1, most_bits)))
    multiple = angle.sub(split(angle, pi).1)
    check_wrap(nearest(multiple))
    check_wrap(nearest(multiple.add(Exact.of_float(awkward_float(edit rng, -rng.below(220))))))
  }
}

test "the numbers on each side of pi are wrapped within the bound, at each precision" {
  gap = Exact.whole(each(-2..3)).scaled(each(-51, -105, -215))
  check_wrap(nearest(pi.add(gap).mul(Exact.whole(each(-3, -1, 1, 3)))))
}

test "the largest angle, and a double within 2^-58 of a whole turn, are wrapped within the bound" {
  check_wrap(QuadDouble.from_float(each(F64.max_value(), 6381956970095103.0.ldexp(799))))
}

fn wrap_of(angle: F64) -> (DoubleDouble, QuadDouble) {
  (DoubleDouble.from_float(angle).wrap_angle(), QuadDouble.from_float(angle).wrap_angle())
}

test "worked cases of wrapping" {
  expect_figure(wrap_of(100.0), "-5.309649148733836308045882649440922943094207800033862712e-1")
  expect_figure(
    wrap_of(two_to(1000)),
    "-1.598819902763227788086134498979136799897568071902780098e-1",
  )
  expect_nan(wrap_of(F64.nan()))
}

fn keeps_small_angles<T: Real>() -> Bool {
  [T.from_int(3), T.pi, T.pi.neg(), T.from_float(5e-324)].all(angle => wrapped(angle) == angle)
}

test "an angle from -pi to pi comes back with the same words" {
  expect keeps_small_angles<F64>()
  expect keeps_small_angles<DoubleDouble>() and keeps_small_angles<QuadDouble>()
  expect wrapped(-0.0).bits() == (-0.0).bits()
}

fn twice_pi<T: Real>() -> T { wrapped(T.pi.add(T.pi)) }

test "pi + pi isn't quite a true turn" {
  expect twice_pi<DoubleDouble>().to_scientific(25) == "5.989539619436679109283189e-33"
  expect twice_pi<QuadDouble>().to_scientific(55)
    == "-1.134446395928063152317717326290633780475549038590613669e-65"
  expect DoubleDouble.from_float(twice_pi<F64>()).to_scientific(12) == "-2.44929359829e-16"
}

test "a double wraps too, unless it isn't finite" {
  expect DoubleDouble.from_float(wrapped(100.0)).to_scientific(12) == "-5.30964914873e-1"
  expect each(F64.infinity(), -F64.infinity(), F64.nan()).wrap_angle().is_nan()
}
