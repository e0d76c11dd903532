// Smaller, larger, limit and sign. The true answers come from comparing exact values.

import multidouble { DoubleDouble, QuadDouble, Real }
import random { Rng }
import ./cases { sum_of, two_to }
import ./exact { Exact }
import ./numbers { Worded, exact_value, sample }
import ./samples { any_exponent, nearby_floats }

// `==` would take one zero for the other.
fn has_same_words<T: Worded>(a: T, b: T) -> Bool {
  a.all_words().map(word => word.bits()) == b.all_words().map(word => word.bits())
}

fn is_below<T: Worded>(a: T, b: T) -> Bool { exact_value(a).compare(exact_value(b)) < 0 }

// Numbers of any size that often share their first few words. Two differ only in their zeros'
// signs.
fn close_numbers(edit rng: Rng) -> List<QuadDouble> {
  x = sample(edit rng, any_exponent(edit rng))
  var twin = copy x.words
  for edit word in twin {
    if word == 0.0 { word = -word }
  }

  [
    x,
    x.neg(),
    QuadDouble.from_words(twin),
    QuadDouble.from_words(nearby_floats(edit rng, x.words)),
    QuadDouble.from_words(nearby_floats(edit rng, x.words)),
  ]
}

fn plain_limit<T: Worded>(x: T, first: T, second: T) -> T {
  lower = if is_below(second, first) { second } else { first }
  upper = if is_below(first, second) { second } else { first }
  if is_below(x, first) and is_below(x, second) { return lower }
  if is_below(first, x) and is_below(second, x) { return upper }
  x
}

// Any zero among the answer's words has to be positive.
fn expect_sign<T: Worded>(x: T, sign: Int) {
  for i, word in x.sign().all_words() {
    expect word.bits() == if i == 0 { F64(sign).bits() } else { 0 }
  }
}

fn check_choices<T: Worded>(numbers: [T]) {
  for a in numbers {
    expect_sign(a, exact_value(a).compare(Exact.whole(0)))
    for b in numbers {
      expect has_same_words(a.smaller(b), if is_below(b, a) { b } else { a })
      expect has_same_words(a.larger(b), if is_below(a, b) { b } else { a })
      for x in numbers { expect has_same_words(x.limit(a, b), plain_limit(x, a, b)) }
    }
  }
}

test "each choice agrees with exact comparison, and keeps its words" (seed: Int) {
  var rng = random.new(seed)
  numbers = close_numbers(edit rng)
  check_choices(numbers)
  check_choices(numbers.map(x => x.to_double_double()))
  check_choices(numbers.map(x => x.to_float()))
}

fn expect_order<T: Worded>(low: T, high: T) {
  expect has_same_words(low.smaller(high), low) and has_same_words(high.smaller(low), low)
  expect has_same_words(low.larger(high), high) and has_same_words(high.larger(low), high)
}

fn check_worked_pairs<T: Worded>() {
  expect_order(T.from_int(-5), T.from_int(3))
  expect_order(T.from_int(2), T.from_int(2))
  expect_order(T.from_int(1), sum_of<T>([1.0, two_to(-300)]))
  expect_order(sum_of<T>([-1.0, -two_to(-300)]), T.from_int(-1))
}

test "worked cases of the smaller and the larger" {
  check_worked_pairs<DoubleDouble>()
  check_worked_pairs<QuadDouble>()
}

test "a quad-double's last word decides" {
  words = [1.0, two_to(-100), two_to(-200), -two_to(-300)]
  low = QuadDouble.from_words(words)
  high = QuadDouble.from_words([1.0, two_to(-100), two_to(-200), two_to(-300)])
  expect high.smaller(low).words == words
  expect_order(low, high)
}

test "a double's infinities compare as usual, and of its two zeros the first is chosen" {
  expect_order(-F64.infinity(), 3.0)
  expect_order(3.0, F64.infinity())
  zero = each(0.0, -0.0)
  expect has_same_words(Real.smaller(zero, -zero), zero)
  expect has_same_words(Real.larger(zero, -zero), zero)
}

fn expect_limited<T: Worded>(x: T, limits: (T, T), answer: T) {
  expect has_same_words(x.limit(limits.0, limits.1), answer)
  expect has_same_words(x.limit(limits.1, limits.0), answer)
}

fn check_worked_limits<T: Worded>() {
  steps = (T.parse("0.001"), T.parse("0.25"))
  for x in [T.parse("0.5"), T.parse("0.25")] { expect_limited(x, steps, T.from_float(0.25)) }
  for x in [T.parse("0.0001"), T.from_int(-3)] { expect_limited(x, steps, T.parse("0.001")) }
  expect_limited(T.parse("0.1"), steps, T.parse("0.1"))

  ones = (T.from_int(-1), T.from_int(1))
  just_inside = sum_of<T>([1.0, -two_to(-300)])
  expect_limited(sum_of<T>([1.0, two_to(-300)]), ones, T.from_int(1))
  expect_limited(sum_of<T>([-1.0, -two_to(-300)]), ones, T.from_int(-1))
  expect_limited(just_inside, ones, just_inside)

  two = T.from_int(2)
  for n in [-7, 2, 7] { expect_limited(T.from_int(n), (two, two), two) }
}

test "worked cases of limits, in either order" {
  check_worked_limits<DoubleDouble>()
  check_worked_limits<QuadDouble>()
}

test "a double may be limited by an infinity, or by either zero" {
  expect_limited(12.0, (F64.infinity(), 20.0), 20.0)
  expect_limited(-F64.infinity(), (1.0, 20.0), 1.0)
  zero = each(0.0, -0.0)
  expect_limited(zero, (-zero, each(-1.0, -zero, 1.0)), zero)
  expect has_same_words(Real.limit(each(-1.0, 1.0), zero, -zero), zero)
}

fn check_worked_signs<T: Worded>() {
  expect_sign(T.from_float(two_to(-1074)), 1)
  expect_sign(sum_of<T>([1.0, -two_to(-300)]), 1)
  expect_sign(T.from_float(-two_to(1000)), -1)
  expect_sign(T.from_int(0), 0)
  expect_sign(T.from_int(0).neg(), 0)
}

test "worked cases of the sign" {
  check_worked_signs<F64>()
  check_worked_signs<DoubleDouble>()
  check_worked_signs<QuadDouble>()
  expect_sign(-F64.infinity(), -1)
  expect_sign(F64.infinity(), 1)
}

test "importing Real leaves a double's own sign as it was" {
  zero: F64 = -0.0
  expect has_same_words(zero.sign(), zero) and has_same_words(Real.sign(zero), 0.0)
}

// An overflow, and two questions with no real answer.
fn nans<T: Real>() -> [T; 3] {
  huge = T.from_float(1e300)
  [huge.mul(huge), T.from_int(1).div(T.from_int(0)), T.from_int(-1).sqrt()]
}

fn check_nan_wins<T: Worded>(x: F64, nan: T) {
  (other, one) = (T.from_float(x), T.from_int(1))
  answers = [
    other.smaller(nan),
    nan.smaller(other),
    other.larger(nan),
    nan.larger(other),
    nan.sign(),
  ]
  for answer in answers {
    expect answer.to_float().is_nan() and has_same_words(answer, nan)
  }

  expect_limited(nan, (other, one), nan)
  expect_limited(other, (nan, one), nan)
}

test "a NaN is never lost, at any precision and wherever it's given" {
  x = each(-1e300, 0.0, 3.0, 7.0)
  for nan in nans<DoubleDouble>() { check_nan_wins(x, nan) }
  for nan in nans<QuadDouble>() { check_nan_wins(x, nan) }

  // Only a double has infinities, and its overflow is one of them.
  for double in [x, F64.infinity()] { check_nan_wins(double, F64.nan()) }
}

fn largest<T: Real>(errors: [F64]) -> F64 {
  var worst = T.from_float(errors[0])
  for error in errors[1..] { worst = worst.larger(T.from_float(error)) }
  worst.to_float()
}

test "the largest of some errors is NaN if one is, in any order" {
  var errors = [0.0, 1e-9, F64.nan(), 1e-8]
  for i in 0..3 { errors.swap(i, each(i..4)) }
  expect largest<F64>(errors).is_nan()
  expect largest<DoubleDouble>(errors).is_nan() and largest<QuadDouble>(errors).is_nan()
}
