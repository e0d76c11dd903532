import multidouble { Batch, Batched, DoubleDouble, QuadDouble, Real }
import random { Rng }
import ./numbers { Worded, is_same, sample }
import ./samples { any_exponent, misleading_sums, nearby_floats }

fn any_sample(edit rng: Rng) -> QuadDouble {
  exponent = if rng.chance(0.2) { any_exponent(edit rng) } else { rng.between(-60, 60) }
  sample(edit rng, exponent)
}

fn expect_lane<T: Batched + Worded>(batch: Batch<T>, lane: Int, alone: T) {
  expect is_same(batch.get(lane).all_words(), alone.all_words())
}

fn padded<T: Real>(numbers: [T]) -> List<T> {
  numbers + List.filled(8 - numbers.size, T.from_int(0))
}

fn compare<T: Batched + Worded>(left: [T], right: [T]) {
  (x, y) = (Batch.of(left), Batch.of(right))
  (a, b) = (padded(left), padded(right))
  (sums, differences, products, quotients) = (x.add(y), x.sub(y), x.mul(y), x.div(y))
  for lane in 0..8 {
    expect_lane(sums, lane, a[lane].add(b[lane]))
    expect_lane(differences, lane, a[lane].sub(b[lane]))
    expect_lane(products, lane, a[lane].mul(b[lane]))
    expect_lane(quotients, lane, a[lane].div(b[lane]))
    expect_lane(quotients.div(x), lane, a[lane].div(b[lane]).div(a[lane]))
  }
}

fn compare_each_precision(a: [QuadDouble], b: [QuadDouble]) {
  compare(a, b)
  compare(a.map(x => x.to_double_double()), b.map(x => x.to_double_double()))
  compare(a.map(x => x.to_float()), b.map(x => x.to_float()))
}

test "each lane gets the answer that it would alone" (seed: Int) {
  var rng = random.new(seed)
  a = List.filled_by(8, _ => any_sample(edit rng))
  compare_each_precision(a, List.filled_by(8, _ => any_sample(edit rng)))
  compare_each_precision(a, a.map(x => QuadDouble.from_words(nearby_floats(edit rng, x.words))))
}

test "each lane gets its own answer, however many numbers the batches are given" (seed: Int) {
  var rng = random.new(seed)
  a = List.filled_by(rng.below(9), _ => any_sample(edit rng))
  compare_each_precision(a, List.filled_by(rng.below(9), _ => any_sample(edit rng)))
}

test "a sum that cancels isn't trusted, even when its words look right" {
  (left, right) = each(misleading_sums)
  (a, b) = (QuadDouble.from_words(left), QuadDouble.from_words(right))
  compare([a, b, a], [b, a, b.neg()])

  one = Batch.filled(QuadDouble.from_int(1))
  expect Batch.filled(a).add_convolution([Batch.filled(b)], [one]).get(0) == a.add(b)
}

test "a lane that's out of range doesn't disturb the others" {
  floats = [0.0, 5e-324, 1.0, -3.0, 0.1, F64.max_value(), -F64.max_value(), F64.nan()]
  ends = floats.map(x => QuadDouble.from_float(x))
  compare_each_precision(ends, List.filled(8, each(ends)))
}

fn check_worked_quotients<T: Batched>() {
  dividends = Batch.of([1, 2, 3].map(n => T.from_int(n)))
  quotients = dividends.div(Batch.of([3, 7, 0].map(n => T.from_int(n))))
  expect quotients.get(0) == T.from_int(1).div(T.from_int(3))
  expect quotients.get(1) == T.from_int(2).div(T.from_int(7))
  for lane in 2..8 { expect quotients.get(lane).to_float().is_nan() }

  quarters = dividends.div(Batch.filled(T.from_int(4)))
  for lane, answer in [0.25, 0.5, 0.75, 0.0, 0.0, 0.0, 0.0, 0.0] {
    expect quarters.get(lane) == T.from_float(answer)
  }
}

test "the lanes that weren't filled are divided as zeros" {
  check_worked_quotients<DoubleDouble>()
  check_worked_quotients<QuadDouble>()
}

test "a batch of plain doubles divides by zero as a double does" {
  quotients = Batch.of([1.0, -2.0, 3.0]).div(Batch.of([4.0, 0.0]))
  expect [0, 1, 2].map(lane => quotients.get(lane)) == [0.25, -F64.infinity(), F64.infinity()]
  for lane in 3..8 { expect quotients.get(lane).is_nan() }
}

fn compare_convolution<T: Batched + Worded>(edit rng: Rng, narrow: fn(QuadDouble) -> T) {
  count = rng.below(6)
  numbers = List.filled_by(12, _ => List.filled_by(8, _ => narrow(any_sample(edit rng))))
  batches = numbers.map(lanes => Batch.of(lanes))
  totals = batches[5].add_convolution(batches[..count], batches[6..])
  for lane in 0..8 {
    var total = numbers[5][lane]
    for i in 0..count {
      total = total.add(numbers[i][lane].mul(numbers[11 - i][lane]))
    }

    expect_lane(totals, lane, total)
  }
}

test "a convolution adds its products one at a time, in order" (seed: Int) {
  var rng = random.new(seed)
  compare_convolution(edit rng, x => x)
  compare_convolution(edit rng, x => x.to_double_double())
  compare_convolution(edit rng, x => x.to_float())
}

fn check_worked_convolution<T: Batched>() {
  ten = Batch.filled(T.from_int(10))
  a = [1, 2].map(n => Batch.filled(T.from_int(n)))
  b = [3, 4, 5].map(n => Batch.filled(T.from_int(n)))
  for lane in 0..8 {
    expect ten.add_convolution(a, b).get(lane) == T.from_int(23)
    expect ten.add_convolution([], b).get(lane) == T.from_int(10)
  }
}

test "worked cases of a convolution, one with an empty list" {
  check_worked_convolution<F64>()
  check_worked_convolution<DoubleDouble>()
  check_worked_convolution<QuadDouble>()
}

test "lanes hold what they're given, and otherwise zero" {
  var batch = Batch.of([QuadDouble.pi])
  batch.set(7, QuadDouble.from_int(2))
  expect batch.get(0) == QuadDouble.pi and batch.get(7) == QuadDouble.from_int(2)
  expect batch.get(each(1..7)) == QuadDouble.from_int(0)
  expect Batch.filled(2.5).get(each(0..8)) == 2.5
}
