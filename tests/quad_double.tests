import multidouble { QuadDouble, Real }
import random
import ./bounds { is_close }
import ./exact { Exact }
import ./numbers { dense_sample }
import ./operations { Bounds, check_operations }
import ./samples { any_exponent, awkward_float, falling_floats, nearby_floats }

fn number(x: F64) -> QuadDouble { QuadDouble.from_float(x) }

// These are README.md's.
const bits = Bounds { sum: 211, product: 204, quotient: 203, root: 204 }

test "each operation is within its bound" (seed: Int) {
  var rng = random.new(seed)
  for _ in 0..10 {
    check_operations(bits, dense_sample(edit rng, 0), dense_sample(edit rng, rng.between(-2, 2)))
    check_operations(
      bits,
      dense_sample(edit rng, 0),
      dense_sample(edit rng, rng.between(-220, 220)),
    )
  }
}

test "the bounds hold when nearly equal values cancel" (seed: Int) {
  var rng = random.new(seed)
  for _ in 0..20 {
    a = dense_sample(edit rng, 0)
    b = QuadDouble.from_words(nearby_floats(edit rng, a.words))
    check_operations(bits, a, if rng.chance(0.5) { b } else { b.neg() })
  }
}

test "the bounds hold for numbers of one word, whose levels are often empty" (seed: Int) {
  var rng = random.new(seed)
  for _ in 0..10 {
    one_word = number(awkward_float(edit rng, rng.between(-60, 60)))
    check_operations(bits, one_word, number(awkward_float(edit rng, 0)))
    check_operations(bits, dense_sample(edit rng, 0), one_word)
  }
}

test "the bounds hold from underflow to overflow" (seed: Int) {
  var rng = random.new(seed)
  for _ in 0..10 {
    check_operations(
      bits,
      dense_sample(edit rng, any_exponent(edit rng)),
      dense_sample(edit rng, any_exponent(edit rng)),
    )
  }
}

test "the bounds hold for the largest and smallest numbers" {
  largest = QuadDouble.from_words([F64.max_value(), 1.0.ldexp(970).nextafter(0.0), 1e270, 1e250])
  ends = [number(0.0), number(5e-324), number(1.0), number(3.0), largest, largest.neg()]
  check_operations(bits, each(ends), each(ends))
}

test "a word far below the others survives their cancellation" {
  a = QuadDouble.from_words([1.0, 1e-20, 1e-40, 1e-300])
  expect a.sub(QuadDouble.from_words([1.0, 1e-20, 1e-40, 0.0])) == number(1e-300)
  expect a.sub(a) == number(0.0)
}

test "whole numbers that fit stay whole" {
  a = number(9007199254740991.0)
  square = a.mul(a)
  expect Exact.sum_of(square.mul(a).words)
    .equals(Exact.sum_of(square.words).mul(Exact.sum_of(a.words)))
  expect square.div(a) == a and square.sqrt() == a
}

test "four words in any order make their sum" (seed: Int) {
  var rng = random.new(seed)
  var words = falling_floats<4>(edit rng, any_exponent(edit rng))
  rng.shuffle(edit words)
  sum = QuadDouble.from_words(words)
  expect is_close(sum.words, Exact.sum_of(words), 211)
  expect sum.to_float() == Exact.sum_of(sum.words).nearest_float()
}

test "a number converts between the two sizes" (seed: Int) {
  var rng = random.new(seed)
  long = dense_sample(edit rng, any_exponent(edit rng))
  short = long.to_double_double()
  expect is_close(short.words, Exact.sum_of(long.words), 105)
  expect QuadDouble.from_double_double(short).words == [short.words[0], short.words[1], 0.0, 0.0]
}
