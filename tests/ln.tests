import multidouble { DoubleDouble, QuadDouble, Real }
import random
import ./bounds { is_close }
import ./cases { expect_exactly, expect_figure, expect_nan, sum_of, two_to }
import ./exact { Exact }
import ./exact_powers { ln }
import ./numbers { dense_sample }
import ./samples { any_exponent, next_to_one }

// The bounds are those in README.md.
fn check_ln(long: QuadDouble) {
  short = long.to_double_double()
  expect is_close(long.ln().words, ln(Exact.sum_of(long.words)), 202)
  expect is_close(short.ln().words, ln(Exact.sum_of(short.words)), 100)
}

test "the logarithm of a number of any size is within the bound" (seed: Int) {
  var rng = random.new(seed)
  for exponent in [rng.between(-3, 3), any_exponent(edit rng)] {
    check_ln(dense_sample(edit rng, exponent).abs())
  }
}

test "a logarithm is within the bound next to 1, where it nearly vanishes" (seed: Int) {
  var rng = random.new(seed)
  for exponent in [rng.between(-12, -2), rng.between(-260, -2), rng.between(-1074, -260)] {
    check_ln(QuadDouble.from_words(next_to_one(edit rng, exponent)))
  }
}

test "every mark of the table is right, at the edges where the series is worst" {
  edge = F64(2 * each(191..385) + 1) / 512.0
  check_ln(QuadDouble.from_words([edge, each(-1.0, 1.0) * two_to(-50), two_to(-110) / 3.0, 0.0]))
}

test "the logarithms at the ends of the range, and of the table, are within the bound" {
  check_ln(
    QuadDouble.from_words(
      each(
        [F64.max_value(), two_to(969), 1.0, 5e-324],
        [5e-324, 0.0, 0.0, 0.0],
        [1.0, 5e-324, 0.0, 0.0],
        [2.0, -5e-324, 0.0, 0.0],
        [0.75, -two_to(-60), 0.0, 0.0],
        [1.5, -two_to(-60), 0.0, 0.0],
      )
    )
  )
}

fn ln_of(floats: [F64]) -> (DoubleDouble, QuadDouble) {
  (sum_of<DoubleDouble>(floats).ln(), sum_of<QuadDouble>(floats).ln())
}

test "worked cases of logarithms" {
  expect_figure(ln_of([10.0]), "2.302585092994045684017991454684364207601101488628772976e0")
  expect_figure(
    ln_of([1.0, two_to(-300)]),
    "4.909093465297726553095771954986275642975215512499449565e-91",
  )
  expect_figure(
    ln_of([1.0, -two_to(-60)]),
    "-8.673617379884035475821204329590853719081308408444027679e-19",
  )
  expect_figure(ln_of([5e-324]), "-7.444400719213812623141072984460816341130871443029141429e2")
  expect_exactly(ln_of([1.0]), "0")
}

test "zero, a negative number and NaN have no logarithm" {
  expect_nan(ln_of([each(0.0, -1.0, -5e-324, F64.nan())]))
  expect_nan((DoubleDouble.from_int(0).neg().ln(), QuadDouble.from_int(0).neg().ln()))
}

fn generic_ln<T: Real>(x: F64) -> T { T.from_float(x).ln() }

test "a double keeps its own logarithm" {
  expect generic_ln<F64>(0.0) == -F64.infinity() and generic_ln<F64>(-1.0).is_nan()
  expect generic_ln<F64>(10.0) == F64.ln(10.0)
}
