import multidouble { DoubleDouble, QuadDouble, Real }
import random
import ./bounds { is_close, is_close_to_ratio, is_close_to_root }
import ./exact { Exact }
import ./numbers { dense_sample }
import ./samples { any_exponent, awkward_float, falling_floats, nearby_floats }

fn number(x: F64) -> QuadDouble { QuadDouble.from_float(x) }

// The bounds are those in README.md.
fn check_operations(a: QuadDouble, b: QuadDouble) {
  x = Exact.sum_of(a.words)
  y = Exact.sum_of(b.words)
  expect is_close(a.add(b).words, x.add(y), 211)
  expect is_close(a.sub(b).words, x.sub(y), 211)
  expect is_close(a.mul(b).words, x.mul(y), 204)
  if b != number(0.0) { expect is_close_to_ratio(a.div(b).words, x, y, 203) }
  expect is_close_to_root(a.abs().sqrt().words, x.abs(), 204)
  expect Exact.sum_of(a.neg().words).equals(x.neg()) and Exact.sum_of(a.abs().words).equals(x.abs())
  expect (a < b) == (x.compare(y) < 0) and (a == b) == x.equals(y)
}

test "each operation is within its bound" (seed: Int) {
  var rng = random.new(seed)
  for _ in 0..10 {
    check_operations(dense_sample(edit rng, 0), dense_sample(edit rng, rng.between(-2, 2)))
    check_operations(dense_sample(edit rng, 0), dense_sample(edit rng, rng.between(-220, 220)))
  }
}

test "the bounds hold when nearly equal values cancel" (seed: Int) {
  var rng = random.new(seed)
  for _ in 0..20 {
    a = dense_sample(edit rng, 0)
    b = QuadDouble.from_words(nearby_floats(edit rng, a.words))
    check_operations(a, if rng.chance(0.5) { b } else { b.neg() })
  }
}

test "the bounds hold for numbers of one word, whose levels are often empty" (seed: Int) {
  var rng = random.new(seed)
  for _ in 0..10 {
    one_word = number(awkward_float(edit rng, rng.between(-60, 60)))
    check_operations(one_word, number(awkward_float(edit rng, 0)))
    check_operations(dense_sample(edit rng, 0), one_word)
  }
}

test "the bounds hold from underflow to overflow" (seed: Int) {
  var rng = random.new(seed)
  for _ in 0..10 {
    check_operations(
      dense_sample(edit rng, any_exponent(edit rng)),
      dense_sample(edit rng, any_exponent(edit rng)),
    )
  }
}

test "the bounds hold for the largest and smallest numbers" {
  largest = QuadDouble.from_words([F64.max_value(), 1.0.ldexp(970).nextafter(0.0), 1e270, 1e250])
  ends = [number(0.0), number(5e-324), number(1.0), number(3.0), largest, largest.neg()]
  check_operations(each(ends), each(ends))
}

test "a word far below the others survives their cancellation" {
  a = QuadDouble.from_words([1.0, 1e-20, 1e-40, 1e-300])
  expect a.sub(QuadDouble.from_words([1.0, 1e-20, 1e-40, 0.0])) == number(1e-300)
  expect a.sub(a) == number(0.0)
}

test "whole numbers that fit stay whole" {
  a = number(9007199254740991.0)
  square = a.mul(a)
  expect Exact.sum_of(square.mul(a).words)
    .equals(Exact.sum_of(square.words).mul(Exact.sum_of(a.words)))
  expect square.div(a) == a and square.sqrt() == a
}

test "four words in any order make their sum" (seed: Int) {
  var rng = random.new(seed)
  var words = falling_floats<4>(edit rng, any_exponent(edit rng))
  rng.shuffle(edit words)
  sum = QuadDouble.from_words(words)
  expect is_close(sum.words, Exact.sum_of(words), 211)
  expect sum.to_float() == Exact.sum_of(sum.words).nearest_float()
}

test "a number converts between the two sizes" (seed: Int) {
  var rng = random.new(seed)
  long = dense_sample(edit rng, any_exponent(edit rng))
  short = long.to_double_double()
  expect is_close(short.words, Exact.sum_of(long.words), 105)
  expect QuadDouble.from_double_double(short).words == [short.words[0], short.words[1], 0.0, 0.0]
}

test "what's out of range is NaN, and stays so" {
  one = number(1.0)
  huge = number(F64.max_value())
  bad = each(
    huge.add(huge),
    huge.mul(huge),
    huge.div(number(0.5)),
    one.div(number(0.0)),
    number(0.0).div(number(0.0)),
    one.neg().sqrt(),
    number(F64.infinity()),
    QuadDouble.from_words([1.0, 0.0, 0.0, F64.nan()]),
    QuadDouble.from_double_double(DoubleDouble.from_float(F64.nan())),
  )

  results = [
    bad,
    bad.neg(),
    bad.abs(),
    bad.sqrt(),
    one.add(bad),
    bad.sub(bad),
    number(0.0).mul(bad),
    one.div(bad),
    bad.div(one),
  ]
  expect results.all(result => result.is_nan() and result.to_float().is_nan())
  expect bad.to_double_double().is_nan()
  expect bad != bad and not (bad < one or bad <= one or bad > one or bad >= one)
}
