// Where a series stops at its first term, and where it goes on. Either way is within the bound, so
// these tests compare the very words.

import multidouble { DoubleDouble, QuadDouble, Real }
import ./cases { sum_of, two_to }

fn of(x: F64) -> QuadDouble { QuadDouble.from_float(x) }

test "at 1e-30, a series' later terms still show" {
  expect of(1e-30).exp().words == [1.0, 1e-30, 5.0000000000000005e-61, 2.903034021026347e-77]
  expect of(1e-30).atan2(of(1.0)).words
    == [1e-30, -3.333333333333334e-91, 5.812558282598385e-108, 1.2027904972462366e-124]
}

test "a series' later terms show where only a step on the way is tiny" {
  expect of(2.0).pow(of(1e-40)).words
    == [1.0, 6.931471805599452e-41, 1.0647276376477864e-57, -3.811647277875635e-74]
  expect of(1.0).atan2(of(two_to(200))).words
    == [two_to(-200), -8.033066217009613e-182, -4.4592475362312885e-198, -2.4753796436134892e-214]
  expect sum_of<QuadDouble>([1.0, two_to(-200)]).ln().words
    == [two_to(-200), -two_to(-401), 8.033066217009613e-182, 4.4592475362312885e-198]
}

fn check_first_terms<T: Real>(x: T) {
  one = T.from_int(1)
  expect x.sin() == x and x.atan2(one) == x and x.cos() == one
}

test "at 2^-111, each series stops at its first term" {
  x = two_to(-111)
  expect DoubleDouble.from_float(x).exp().words == [1.0, x]
  expect of(x).exp().words == [1.0, x, 0.0, 0.0]
  check_first_terms(DoubleDouble.from_float(x))
  check_first_terms(of(x))
}

fn check_second_terms<T: Real>(x: T) { expect x.sin() < x and x.atan2(T.from_int(1)) < x }

test "at 2^-110, the sine, the cosine and the angle have a second term" {
  x = two_to(-110)
  expect DoubleDouble.from_float(x).cos().words == [1.0, -two_to(-221)]
  expect of(x).cos().words[..2] == [1.0, -two_to(-221)]
  check_second_terms(DoubleDouble.from_float(x))
  check_second_terms(of(x))
}
