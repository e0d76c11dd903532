// Checks that an operation takes about as long on some inputs as on ordinary ones. It compares two
// times from the same moment, so it doesn't matter how fast the machine is.

import multidouble { Batch, Batched, DoubleDouble, QuadDouble, Real }
import random

const sample_count = 100
const round_count = 30

// Panics if `operation` takes over `most` times as long on `inputs` as on `ordinary` ones. Each
// time is the best of many rounds, since other programs can only slow one down.
fn expect_even<T: Plain>(
  name: Str,
  most: F64,
  inputs: [T],
  ordinary: [T],
  operation: fn(T) -> F64,
) {
  var best = F64.infinity(), best_ordinary = F64.infinity()
  for _ in 0..round_count {
    best = min(best, seconds_for(inputs, operation))
    best_ordinary = min(best_ordinary, seconds_for(ordinary, operation))
  }

  if best > most * best_ordinary {
    Console.print("{name} took {(best / best_ordinary).to_fixed(1)} times as long as usual.")
    panic("that's too slow")
  }
}

fn seconds_for<T: Plain>(inputs: [T], operation: fn(T) -> F64) -> F64 {
  var total = 0.0
  start = Clock.monotonic()
  for input in inputs { total += operation(input) }
  elapsed = Clock.monotonic() - start

  // This uses the answers, so that they have to be worked out.
  if total == F64.infinity() { panic("no answer here is large") }
  elapsed.float_seconds()
}

// A number from about 1/2 to 1 in size, of either sign, whose words are all in use.
fn sample<T: Real>(edit rng: random.Rng) -> T {
  size = T.from_float(1.5 + 1.5 * rng.float()).div(T.pi)
  if rng.chance(0.5) { size } else { size.neg() }
}

// Pairs of batches that were given this many numbers.
fn pairs<T: Batched>(counts: (Size, Size)) -> List<(Batch<T>, Batch<T>)> {
  var rng = random.new(1)
  List.filled_by(sample_count, _ => {
    dividends = List.filled_by(counts.0, _ => sample<T>(edit rng))
    (Batch.of(dividends), Batch.of(List.filled_by(counts.1, _ => sample<T>(edit rng))))
  })
}

fn check_division<T: Batched>() {
  name = "Dividing batches of three numbers with {T.precision} bits"
  expect_even(name, 2.0, pairs<T>((3, 3)), pairs<T>((8, 8)), ((a, b)) => a.div(b).get(0).to_float())
}

fn main() {
  check_division<DoubleDouble>()
  check_division<QuadDouble>()
}
