import multidouble { DoubleDouble, Real }
import random { Rng }
import ./bounds { is_close, is_close_to_ratio, is_close_to_root }
import ./exact { Exact }
import ./samples { any_exponent, falling_floats, nearby_floats }

fn short_sample(edit rng: Rng, exponent: Int) -> DoubleDouble {
  DoubleDouble.from_words(falling_floats<2>(edit rng, exponent))
}

fn number(x: F64) -> DoubleDouble { DoubleDouble.from_float(x) }

// The bounds are those in README.md.
fn check_operations(a: DoubleDouble, b: DoubleDouble) {
  x = Exact.sum_of(a.words)
  y = Exact.sum_of(b.words)
  expect is_close(a.add(b).words, x.add(y), 104)
  expect is_close(a.sub(b).words, x.sub(y), 104)
  expect is_close(a.mul(b).words, x.mul(y), 103)
  if b != number(0.0) { expect is_close_to_ratio(a.div(b).words, x, y, 102) }
  expect is_close_to_root(a.abs().sqrt().words, x.abs(), 103)
  expect Exact.sum_of(a.neg().words).equals(x.neg()) and Exact.sum_of(a.abs().words).equals(x.abs())
  expect (a < b) == (x.compare(y) < 0) and (a == b) == x.equals(y)
}

test "each operation is within its bound" (seed: Int) {
  var rng = random.new(seed)
  for _ in 0..20 {
    check_operations(short_sample(edit rng, 0), short_sample(edit rng, rng.between(-110, 110)))
  }
}

test "the bounds hold when nearly equal values cancel" (seed: Int) {
  var rng = random.new(seed)
  for _ in 0..20 {
    a = short_sample(edit rng, 0)
    b = DoubleDouble.from_words(nearby_floats(edit rng, a.words))
    check_operations(a, if rng.chance(0.5) { b } else { b.neg() })
  }
}

test "the bounds hold from underflow to overflow" (seed: Int) {
  var rng = random.new(seed)
  for _ in 0..10 {
    check_operations(
      short_sample(edit rng, any_exponent(edit rng)),
      short_sample(edit rng, any_exponent(edit rng)),
    )
  }
}

test "the bounds hold for the largest and smallest numbers" {
  largest = DoubleDouble.from_words([F64.max_value(), 1.0.ldexp(970).nextafter(0.0)])
  ends = [number(0.0), number(5e-324), number(1.0), number(3.0), largest, largest.neg()]
  check_operations(each(ends), each(ends))
}

test "two words in either order make exactly their sum" (seed: Int) {
  var rng = random.new(seed)
  [high, low] = falling_floats<2>(edit rng, any_exponent(edit rng))
  sum = DoubleDouble.from_words([low, high])
  expect Exact.sum_of(sum.words).equals(Exact.sum_of([high, low]))
  expect sum == DoubleDouble.from_words([high, low]) and sum.to_float() == high + low
}

test "what's out of range is NaN, and stays so" {
  one = number(1.0)
  huge = number(F64.max_value())
  bad = each(
    huge.add(huge),
    huge.mul(huge),
    huge.div(number(0.5)),
    one.div(number(0.0)),
    number(0.0).div(number(0.0)),
    one.neg().sqrt(),
    number(F64.infinity()),
    DoubleDouble.from_words([1.0, F64.nan()]),
  )
  results = [
    bad,
    bad.neg(),
    bad.abs(),
    bad.sqrt(),
    one.add(bad),
    bad.sub(bad),
    number(0.0).mul(bad),
    one.div(bad),
    bad.div(one),
  ]
  expect results.all(result => result.is_nan() and result.to_float().is_nan())
  expect bad != bad and not (bad < one or bad <= one or bad > one or bad >= one)
}
