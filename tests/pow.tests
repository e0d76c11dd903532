import big { Integer }
import multidouble { DoubleDouble, QuadDouble, Real }
import random
import ./bounds { is_close }
import ./cases { expect_exactly, expect_figure, expect_nan, nearest, sum_of, two_to }
import ./exact { Exact }
import ./exact_circle { modulo }
import ./exact_powers { exp, ln }
import ./numbers { is_same, sample }
import ./samples { any_exponent, next_to_one }

// x to the power y, with README.md's rules for zero and for a negative x. It's none where there's
// no real answer.
fn true_power(x: Exact, y: Exact) -> Exact? {
  if y.mantissa.is_zero() { return Exact.whole(1) }
  if x.mantissa.is_zero() {
    return if y.mantissa.sign() > 0 { Exact.whole(0) } else { none }
  }

  size = exp(y.mul(ln(x.abs())))
  if x.mantissa.sign() > 0 { return size }

  whole = y.in_units(0)
  if not y.equals(Exact { mantissa: whole, exponent: 0 }) { return none }
  if modulo(whole, 2) == 1 { size.neg() } else { size }
}

fn is_power(answer: [F64], x: [F64], y: [F64], bits: Int) -> Bool {
  truth = true_power(Exact.sum_of(x), Exact.sum_of(y)) else return answer[0].is_nan()
  is_close(answer, truth, bits)
}

// The bounds are those in README.md.
fn check_pow(x: QuadDouble, y: QuadDouble) {
  expect is_power(x.pow(y).words, x.words, y.words, 192)
  (short_x, short_y) = (x.to_double_double(), y.to_double_double())
  expect is_power(short_x.pow(short_y).words, short_x.words, short_y.words, 90)
}

test "a power of numbers of any size and sign is within the bound, or has no answer" (seed: Int) {
  var rng = random.new(seed)
  check_pow(sample(edit rng, rng.between(-5, 5)), sample(edit rng, rng.between(-5, 8)))
  check_pow(sample(edit rng, any_exponent(edit rng)), sample(edit rng, any_exponent(edit rng)))
}

// Raises x to the power that gives about e^logarithm, if there's such a number.
fn check_aimed(x: QuadDouble, logarithm: F64) {
  y = QuadDouble.from_float(logarithm).div(x.abs().ln())
  if not y.is_nan() { check_pow(x, y) }
}

test "a power is within the bound at the range's ends, where errors grow most" (seed: Int) {
  var rng = random.new(seed)
  x = sample(edit rng, rng.between(-2, 2)).abs()
  check_aimed(x, 700.0 + 11.0 * rng.float())
  check_aimed(x, -750.0 + 200.0 * rng.float())
}

test "a huge power of a number next to 1 or -1 is within the bound" (seed: Int) {
  var rng = random.new(seed)
  for exponent in [rng.between(-12, -2), rng.between(-260, -2), rng.between(-1030, -760)] {
    x = QuadDouble.from_words(next_to_one(edit rng, exponent))
    check_aimed(if rng.chance(0.7) { x } else { x.neg() }, 709.0 * (2.0 * rng.float() - 1.0))
  }
}

test "the last bit of a tiny gap from 1 counts" {
  x = QuadDouble.from_words([1.0, each(5e-324, -1.5e-323, two_to(-1022) + 5e-324), 0.0, 0.0])
  check_pow(x, QuadDouble.from_float(F64.max_value()))
}

test "a whole power is within the bound, even as it underflows or overflows" (seed: Int) {
  var rng = random.new(seed)
  y = rng.between(1, 210)
  for exponent in [0, -1050 / y, 1023 / y] {
    check_pow(sample(edit rng, exponent), QuadDouble.from_int(if rng.chance(0.8) { y } else { -y }))
  }
}

// The largest whole number whose power is below 2^bits.
fn largest_base(power: Int, bits: Int) -> Integer {
  var base = Integer.from_int(0)
  for bit in reverse 0..=bits / power {
    larger = base.add(Integer.from_int(1).shl(bit))
    if larger.pow(power).magnitude.bit_length() <= bits { base = larger }
  }

  base
}

test "a whole number's whole power is exact, right up to the limit" (seed: Int) {
  var rng = random.new(seed)
  for power in [rng.between(1, 5), rng.between(1, 40), rng.between(1, 205)] {
    for bits in [100, 200] {
      size = largest_base(power, bits).sub_int(rng.below(3))
      base = Exact { mantissa: if rng.chance(0.5) { size } else { size.neg() }, exponent: 0 }
      truth = Exact { mantissa: base.mantissa.pow(power), exponent: 0 }
      x = nearest(base)
      expect Exact.sum_of(x.pow(QuadDouble.from_int(power)).words).equals(truth)
      if bits == 100 {
        short = x.to_double_double().pow(DoubleDouble.from_int(power))
        expect Exact.sum_of(short.words).equals(truth)
      }
    }
  }
}

fn pow_of(x: [F64], y: [F64]) -> (DoubleDouble, QuadDouble) {
  (
    sum_of<DoubleDouble>(x).pow(sum_of<DoubleDouble>(y)),
    sum_of<QuadDouble>(x).pow(sum_of<QuadDouble>(y)),
  )
}

test "worked cases of powers" {
  expect_figure(
    pow_of([7.0], [-1.5]),
    "5.399492471560388960207379089059715154510733026698877919e-2",
  )
  expect_figure(
    pow_of([1.0, two_to(-70)], [two_to(70)]),
    "2.718281828459045235359136234218348760984661023691093287e0",
  )
  expect_exactly(pow_of([-3.0], [61.0]), "-127173474825648610542883299603")
  expect pow_of([7.0], [71.0]).1.to_exact_text()
    == QuadDouble.parse("1004525211269079039999221534496697502180541686174722466474743")
      .to_exact_text()
  expect pow_of([2.0], [199.0]).1 == QuadDouble.from_float(two_to(199))
}

fn expect_one_word(answers: (DoubleDouble, QuadDouble), word: F64) {
  expect answers.0.words == [word, 0.0] and answers.1.words == [word, 0.0, 0.0, 0.0]
}

test "worked cases of powers of two" {
  for power in [-1, 300, 1023, -1074] {
    expect_one_word(pow_of([2.0], [F64(power)]), two_to(power))
  }

  expect_one_word(pow_of([0.25], [-3.0]), 64.0)
  expect_one_word(pow_of([0.5], [300.0]), two_to(-300))
  expect_one_word(pow_of([-2.0], [-3.0]), -0.125)
  expect_one_word(pow_of([-2.0], [301.0]), -two_to(301))
  expect_nan(pow_of([2.0], [1024.0]))
  expect_one_word(pow_of([2.0], [-1080.0]), 0.0)
}

test "worked cases of the power one half" {
  expect_one_word(pow_of([9.0], [0.5]), 3.0)
  expect_one_word(pow_of([4.0], [0.5]), 2.0)
  expect_one_word(pow_of([0.0], [0.5]), 0.0)
  expect_nan(pow_of([-4.0], [0.5]))
  expect pow_of([2.0], [0.5]) == (DoubleDouble.from_int(2).sqrt(), QuadDouble.from_int(2).sqrt())
}

test "every whole power of a power of two is exact, from 2^-1074 to 2^1023" {
  sign = each(1.0, -1.0)
  for doublings in -1074..=1023 {
    most = 1074 / max(doublings.abs(), 1)
    for power in -most..=most {
      if doublings * power > 1023 { continue }
      size = two_to(doublings * power)
      answers = pow_of([sign * two_to(doublings)], [F64(power)])
      expect_one_word(answers, if power % 2 == 0 { size } else { sign * size })
    }
  }
}

test "a power that's next to an exact one is within the bound" (seed: Int) {
  var rng = random.new(seed)
  doublings = rng.between(-8, 8)
  base = QuadDouble.from_float(two_to(doublings) * if rng.chance(0.5) { 1.0 } else { -1.0 })
  power = QuadDouble.from_int(rng.between(-1100, 1100) / max(doublings.abs(), 1))
  nudge = sample(edit rng, -rng.between(40, 200))
  check_pow(base, power)
  check_pow(base.add(nudge), power)
  check_pow(base, power.add(nudge))
  check_pow(base, QuadDouble.from_float(0.5).add(nudge))
}

test "any number to the power one half has the words of its square root" (seed: Int) {
  var rng = random.new(seed)
  long = sample(edit rng, any_exponent(edit rng))
  short = long.to_double_double()
  expect is_same(long.pow(QuadDouble.from_float(0.5)).words, long.sqrt().words)
  expect is_same(short.pow(DoubleDouble.from_float(0.5)).words, short.sqrt().words)
}

test "low words count next to a power of two, and next to one half" {
  (short, long) = pow_of([2.0, two_to(-60)], [-1.0])
  expect short < DoubleDouble.from_float(0.5) and long < QuadDouble.from_float(0.5)
  check_pow(sum_of<QuadDouble>([2.0, two_to(-60)]), QuadDouble.from_int(-1))

  (short_root, long_root) = pow_of([9.0], [0.5, two_to(-60)])
  expect short_root > DoubleDouble.from_int(3) and long_root > QuadDouble.from_int(3)
  check_pow(QuadDouble.from_int(9), sum_of<QuadDouble>([0.5, two_to(-60)]))
}

test "any word of a huge power can make it odd, or not whole" {
  expect_exactly(pow_of([-1.0], [two_to(each(60, 1023)), each(1.0, -1.0)]), "-1")
  expect_exactly(pow_of([each(-1.0, 1.0)], [each(two_to(60), -F64.max_value())]), "1")

  minus_one = QuadDouble.from_int(-1)
  expect minus_one.pow(sum_of<QuadDouble>([two_to(900), two_to(600), two_to(300), 3.0]))
    == minus_one
  expect minus_one.pow(sum_of<QuadDouble>([two_to(900), two_to(600), 3.0, 5e-324])).is_nan()
}

test "powers at the edges" {
  expect_exactly(pow_of([each(0.0, -7.0, 5e-324, F64.max_value())], [0.0]), "1")
  expect_exactly(pow_of([0.0], [each(2.5, 3.0, 5e-324)]), "0")
  expect_exactly(pow_of([each(10.0, -10.0)], [each(-400.0, -F64.max_value())]), "0")
  expect_exactly(pow_of([1e-300], [each(2.0, 200.0, 201.0, F64.max_value())]), "0")
}

test "worked cases of a negative base, a negated zero and NaN" {
  expect_one_word(pow_of([-1.5], [3.0]), -3.375)
  expect_nan(pow_of([-2.0], [1025.0]))
  expect_one_word(pow_of([-2.0], [-1081.0]), 0.0)
  expect_nan(pow_of([F64.nan()], [0.5]))
  expect_one_word((cube_of_negated_zero<DoubleDouble>(), cube_of_negated_zero<QuadDouble>()), 0.0)
}

fn cube_of_negated_zero<T: Real>() -> T { T.from_int(0).neg().pow(T.from_int(3)) }

test "a power that overflows or has no real answer is NaN" {
  expect_nan(pow_of([0.0], [-1.0]))
  expect_nan(pow_of([-4.0], [0.5]))
  expect_nan(pow_of([-2.0], [3.0, two_to(-80)]))
  expect_nan(pow_of([-1e-300], [1000.5]))
  expect_nan(pow_of([each(10.0, -1e300)], [each(400.0, F64.max_value())]))
  expect_nan(pow_of([1e300], [each(2.0, 200.0)]))
  expect_nan(pow_of([F64.nan()], [0.0]))
  expect_nan(pow_of([1.0], [F64.nan()]))
}

fn generic_pow<T: Real>(x: F64, y: F64) -> T { T.from_float(x).pow(T.from_float(y)) }

test "a double keeps its own powers" {
  expect generic_pow<F64>(2.0, 10.0) == 1024.0 and generic_pow<F64>(F64.nan(), 0.0) == 1.0
  expect generic_pow<F64>(-0.0, -1.0) == -F64.infinity()
}
