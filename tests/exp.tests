import multidouble { DoubleDouble, QuadDouble, Real }
import random
import ./bounds { is_close }
import ./cases { expect_exactly, expect_figure, expect_nan, two_to }
import ./exact { Exact }
import ./exact_powers { exp }
import ./numbers { dense_sample, sample }
import ./samples { any_exponent }

// The bounds are those in README.md.
fn check_exp(long: QuadDouble) {
  short = long.to_double_double()
  expect is_close(long.exp().words, exp(Exact.sum_of(long.words)), 202)
  expect is_close(short.exp().words, exp(Exact.sum_of(short.words)), 100)
}

test "an exponential of any size is within the bound" (seed: Int) {
  var rng = random.new(seed)
  for exponent in [rng.between(-12, 9), rng.between(-230, 0), any_exponent(edit rng)] {
    check_exp(sample(edit rng, exponent))
  }
}

test "an exponential that nearly overflows, or underflows, is within the bound" (seed: Int) {
  var rng = random.new(seed)
  rest = dense_sample(edit rng, -rng.below(4))
  check_exp(rest.add(QuadDouble.from_int(709)))
  check_exp(rest.add(QuadDouble.from_int(rng.between(-748, -740))))
  check_exp(rest.add(QuadDouble.from_int(rng.between(-740, -560))))
}

test "the exponential of a tiny number is within the bound" {
  check_exp(QuadDouble.from_float(two_to(-900)))
}

test "an exponential is within the bound at each size where the series' later terms fade" {
  check_exp(QuadDouble.pi.mul(QuadDouble.from_float(each(1.0, -1.0).ldexp(each(-130..-45)))))
}

const ln_2 = "0.693147180559945309417232121458176568075500134360255254120680009493393621969694716"

fn in_half_steps(count: Int) -> QuadDouble {
  QuadDouble.parse(ln_2).mul(QuadDouble.from_float(F64(count) / 512.0))
}

test "every step of the table is right, at the edge where the series is worst" {
  check_exp(in_half_steps(2 * each(0..256) + 1).sub(QuadDouble.from_float(two_to(-50))))
}

test "the powers of two at the ends of the range are within the bound" {
  check_exp(in_half_steps(512 * each(-1075, -1074, -1022, 1023, 1024)))
}

fn exp_of(x: F64) -> (DoubleDouble, QuadDouble) {
  (DoubleDouble.from_float(x).exp(), QuadDouble.from_float(x).exp())
}

test "worked cases of exponentials" {
  expect_figure(exp_of(1.0), "2.718281828459045235360287471352662497757247093699959575e0")
  expect_figure(exp_of(700.0), "1.014232054735004509455329595231267615204679572243073349e304")
  expect_figure(exp_of(-500.0), "7.124576406741285531549157377122755246927756876194294887e-218")
  expect_exactly(exp_of(0.0), "1")
}

test "an exponential that's out of range is 0 or NaN" {
  expect_exactly(exp_of(each(-745.2, -746.0, -747.0, -two_to(1000), -F64.max_value())), "0")
  expect_nan(exp_of(each(709.79, 710.0, two_to(1000), F64.max_value(), F64.nan())))
}

fn generic_exp<T: Real>(x: F64) -> T { T.from_float(x).exp() }

test "a double keeps its own exponential" {
  expect generic_exp<F64>(710.0) == F64.infinity() and generic_exp<F64>(-F64.infinity()) == 0.0
  expect generic_exp<F64>(1.0) == F64.exp(1.0)
}
