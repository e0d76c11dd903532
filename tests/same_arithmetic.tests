// The tuned arithmetic gives the very words that the plain arithmetic does.

import multidouble { DoubleDouble, QuadDouble, Real }
import random
import ./numbers { is_same, sample }
import ./plain/double_double as plain_short
import ./plain/quad_double as plain_long
import ./samples { any_exponent, falling_floats, misleading_sums, nearby_floats }

fn compare_short(a: DoubleDouble, b: DoubleDouble) {
  expect is_same(a.add(b).words, plain_short.add(a.words, b.words))
  expect is_same(a.sub(b).words, plain_short.add(a.words, plain_short.neg(b.words)))
  expect is_same(a.mul(b).words, plain_short.mul(a.words, b.words))
  expect is_same(a.div(b).words, plain_short.div(a.words, b.words))
  expect is_same(a.sqrt().words, plain_short.sqrt(a.words))
  expect is_same(a.abs().words, if a.words[0] < 0.0 { plain_short.neg(a.words) } else { a.words })
}

fn compare(a: QuadDouble, b: QuadDouble) {
  expect is_same(a.add(b).words, plain_long.add(a.words, b.words))
  expect is_same(a.sub(b).words, plain_long.add(a.words, plain_long.neg(b.words)))
  expect is_same(a.mul(b).words, plain_long.mul(a.words, b.words))
  expect is_same(a.div(b).words, plain_long.div(a.words, b.words))
  expect is_same(a.sqrt().words, plain_long.sqrt(a.words))
  expect is_same(a.abs().words, if a.words[0] < 0.0 { plain_long.neg(a.words) } else { a.words })
  compare_short(a.to_double_double(), b.to_double_double())
}

test "numbers of like and unlike sizes get the plain answers" (seed: Int) {
  var rng = random.new(seed)
  for _ in 0..50 {
    compare(sample(edit rng, 0), sample(edit rng, rng.between(-2, 2)))
    compare(sample(edit rng, 0), sample(edit rng, rng.between(-280, 280)))
  }
}

test "nearly equal numbers get the plain answers" (seed: Int) {
  var rng = random.new(seed)
  for _ in 0..50 {
    a = sample(edit rng, 0)
    compare(a, QuadDouble.from_words(nearby_floats(edit rng, a.words)))
    compare(a, a.add(sample(edit rng, -rng.below(230))))
  }
}

test "sums that the quick formula would round the wrong way get the plain answers" {
  (a, b) = each(misleading_sums)
  compare(QuadDouble.from_words(a), QuadDouble.from_words(b))
}

// In (x + y)(x - y), the cross products cancel at every level.
test "products whose middle levels cancel get the plain answers" (seed: Int) {
  var rng = random.new(seed)
  for _ in 0..50 {
    a = sample(edit rng, 0)
    [first, w1, w2, w3] = a.words
    [b1, b2, b3] = nearby_floats(edit rng, [-w1, -w2, -w3])
    compare(a, QuadDouble.from_words([first, b1, b2, b3]))
  }
}

test "products that need their last sum to be in either order get the plain answers" {
  (a, b) = each(
    (
      [-1.5, 3.4305423591112704e-34, -1.3689234278263544e-50, 5.9347298410998848e-67],
      [-1.5, 3.4305423591112704e-34, 1.3689234278263544e-50, 7.7809192204501172e-67],
    ),
    (
      [-1.5258641072081318, -2.5650187910602637e-33, -8.5528470722950261e-50, 0.0],
      [-1.5258641072081318, 2.5650187910602637e-33, 8.5528470722950261e-50, 7.1974288904298257e-66],
    ),
  )
  compare(QuadDouble.from_words(a), QuadDouble.from_words(b))
}

test "a product whose cross terms just reach 2^53 of the smallest double gets the plain answer" {
  (place, sign) = (1.0.ldexp(-537), each(1.0, -1.0))
  a = QuadDouble.from_words([9007199254740991.0 * place, sign * place / 2.0, -sign * 1e-200, 0.0])
  expect a.words[1] == sign * place / 2.0
  compare(a, a)
  compare(a, a.neg())
}

test "numbers from underflow to overflow get the plain answers" (seed: Int) {
  var rng = random.new(seed)
  for _ in 0..50 {
    a = sample(edit rng, any_exponent(edit rng))
    compare(a, sample(edit rng, any_exponent(edit rng)))
    compare(a, QuadDouble.from_words(nearby_floats(edit rng, a.words)))
  }
}

test "the largest and smallest numbers, and NaN, get the plain answers" {
  largest = QuadDouble.from_words([F64.max_value(), 1.0.ldexp(970).nextafter(0.0), 1e270, 1e250])
  floats = [0.0, 5e-324, 1.0, 3.0, 1.5.ldexp(971), 1.0.ldexp(1023), F64.max_value(), F64.nan()]
  ends = floats.map(x => QuadDouble.from_float(x)) + [largest]
  for a in ends {
    for b in ends {
      compare(a, b)
      compare(a.neg(), b)
    }
  }
}

test "any four words make the number that the plain version does" (seed: Int) {
  var rng = random.new(seed)
  for _ in 0..50 {
    var words = falling_floats<4>(edit rng, any_exponent(edit rng) + 1)
    if rng.chance(0.5) { rng.shuffle(edit words) }
    expect is_same(QuadDouble.from_words(words).words, plain_long.normalized(words))
  }
}

test "words that overflow only if they're added in the plain order get the plain answer" {
  words = [F64.max_value(), 9.979201547673598e291, 9.272331054197984e275, -3.0750789159895283e259]
  expect is_same(QuadDouble.from_words(words).words, plain_long.normalized(words))
}
