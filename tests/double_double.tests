import multidouble { DoubleDouble, Real }
import random { Rng }
import ./exact { Exact }
import ./operations { Bounds, check_operations }
import ./samples { any_exponent, falling_floats, nearby_floats }

fn short_sample(edit rng: Rng, exponent: Int) -> DoubleDouble {
  DoubleDouble.from_words(falling_floats<2>(edit rng, exponent))
}

fn number(x: F64) -> DoubleDouble { DoubleDouble.from_float(x) }

// These are README.md's.
const bits = Bounds { sum: 104, product: 103, quotient: 102, root: 103 }

test "each operation is within its bound" (seed: Int) {
  var rng = random.new(seed)
  for _ in 0..20 {
    check_operations(
      bits,
      short_sample(edit rng, 0),
      short_sample(edit rng, rng.between(-110, 110)),
    )
  }
}

test "the bounds hold when nearly equal values cancel" (seed: Int) {
  var rng = random.new(seed)
  for _ in 0..20 {
    a = short_sample(edit rng, 0)
    b = DoubleDouble.from_words(nearby_floats(edit rng, a.words))
    check_operations(bits, a, if rng.chance(0.5) { b } else { b.neg() })
  }
}

test "the bounds hold from underflow to overflow" (seed: Int) {
  var rng = random.new(seed)
  for _ in 0..10 {
    check_operations(
      bits,
      short_sample(edit rng, any_exponent(edit rng)),
      short_sample(edit rng, any_exponent(edit rng)),
    )
  }
}

test "the bounds hold for the largest and smallest numbers" {
  largest = DoubleDouble.from_words([F64.max_value(), 1.0.ldexp(970).nextafter(0.0)])
  ends = [number(0.0), number(5e-324), number(1.0), number(3.0), largest, largest.neg()]
  check_operations(bits, each(ends), each(ends))
}

test "two words in either order make exactly their sum" (seed: Int) {
  var rng = random.new(seed)
  [high, low] = falling_floats<2>(edit rng, any_exponent(edit rng))
  sum = DoubleDouble.from_words([low, high])
  expect Exact.sum_of(sum.words).equals(Exact.sum_of([high, low]))
  expect sum == DoubleDouble.from_words([high, low]) and sum.to_float() == high + low
}
