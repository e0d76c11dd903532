// Checks that an operation takes about as long on some inputs as on ordinary ones. It compares two
// times from the same moment, so it doesn't matter how fast the machine is.

import multidouble { Batch, Batched, DoubleDouble, QuadDouble, Real }
import random

const sample_count = 100

// On a busy machine, it can take many rounds before each side has had a quiet one.
const least_rounds = 10
const most_rounds = 5000

// Panics if `operation` takes over `most` times as long on `inputs` as on `ordinary` ones. Each
// time is the best of many rounds, since other programs can only slow one down.
fn expect_even<T: Plain>(
  name: Str,
  most: F64,
  inputs: [T],
  ordinary: [T],
  operation: fn(T) -> F64,
) {
  var best = F64.infinity(), best_ordinary = F64.infinity()
  for round in 1..=most_rounds {
    best = min(best, seconds_for(inputs, operation))
    best_ordinary = min(best_ordinary, seconds_for(ordinary, operation))
    if round >= least_rounds and best <= most * best_ordinary { return }
  }

  Console.print("{name} took {(best / best_ordinary).to_fixed(1)} times as long as usual.")
  panic("that's too slow")
}

// The time for one pass over the inputs. The clock counts microseconds, so a quick one is repeated.
fn seconds_for<T: Plain>(inputs: [T], operation: fn(T) -> F64) -> F64 {
  var total = 0.0, passes = 0, elapsed = 0s
  start = Clock.monotonic()
  while elapsed < 50us {
    for input in inputs { total += operation(input) }
    passes += 1
    elapsed = Clock.monotonic() - start
  }

  // This uses the answers, so that they have to be worked out.
  if total == F64.infinity() { panic("no answer here is large") }
  elapsed.float_seconds() / F64(passes)
}

// A number from about 1/2 to 1 in size, of either sign, whose words are all in use.
fn sample<T: Real>(edit rng: random.Rng) -> T {
  size = T.from_float(1.5 + 1.5 * rng.float()).div(T.pi)
  if rng.chance(0.5) { size } else { size.neg() }
}

// Pairs of batches that were given this many numbers.
fn pairs<T: Batched>(counts: (Size, Size)) -> List<(Batch<T>, Batch<T>)> {
  var rng = random.new(1)
  List.filled_by(sample_count, _ => {
    dividends = List.filled_by(counts.0, _ => sample<T>(edit rng))
    (Batch.of(dividends), Batch.of(List.filled_by(counts.1, _ => sample<T>(edit rng))))
  })
}

fn expect_even_division<T: Batched>(name: Str, inputs: [(Batch<T>, Batch<T>)]) {
  title = "Dividing {name} with {T.precision} bits"
  expect_even(title, 2.0, inputs, pairs<T>((8, 8)), ((a, b)) => a.div(b).get(0).to_float())
}

fn check_division<T: Batched>() {
  for left in 0..=8 {
    for right in 0..=8 {
      inputs = pairs<T>((left, right))
      expect_even_division("{left} numbers by {right}", inputs)

      // A quotient has NaN in the lanes that its divisor wasn't given.
      expect_even_division("their quotient", inputs.map(((a, b)) => (a.div(b), a)))
      expect_even_division("by their quotient", inputs.map(((a, b)) => (b, a.div(b))))
    }
  }
}

// Times each function on numbers of about 2^exponent, against numbers near 1.
fn check_size<T: Real>(exponent: Int) {
  var rng = random.new(exponent)
  ordinary = List.filled_by(sample_count, _ => sample<T>(edit rng))
  tiny = ordinary.map(x => x.mul(T.from_float(1.0.ldexp(exponent))))
  across = sample<T>(edit rng)
  at = "at 2^{exponent} with {T.precision} bits"
  expect_even("exp {at}", 3.0, tiny, ordinary, x => x.exp().to_float())
  expect_even("sin {at}", 3.0, tiny, ordinary, x => x.sin().to_float())
  expect_even("cos {at}", 3.0, tiny, ordinary, x => x.cos().to_float())
  expect_even("atan2 {at}", 3.0, tiny, ordinary, y => y.atan2(across).to_float())
}

fn main() {
  // This reaches just below 1e-290. A term is subnormal, and so slow, over a stretch of exponents
  // that's wider than the stride.
  for exponent in -963..0 by 3 {
    check_size<QuadDouble>(exponent)
    check_size<DoubleDouble>(exponent)
  }

  check_division<DoubleDouble>()
  check_division<QuadDouble>()
}
