// Times each operation at each precision.

import multidouble { DoubleDouble, QuadDouble, Real }
import random

const sample_count = 1024

// Numbers of either sign, whose words are all in use.
fn samples<T: Real>() -> List<T> {
  var rng = random.new(1)
  List.filled_by(sample_count, _ => T.from_float(rng.normal()).mul(T.pi).div(T.from_int(3)))
}

// Prints the time that `operation` takes on each pair of neighboring samples.
fn time<T: Real>(name: Str, rounds: Int, operation: fn(T, T) -> T) {
  inputs = samples<T>()
  var results = copy inputs, checksum = 0.0
  start = Clock.monotonic()
  for round in 0..rounds {
    for i in 0..sample_count {
      results[i] = operation(inputs[i], inputs[(i + 1) % sample_count])
    }

    checksum += results[round % sample_count].to_float()
  }

  nanoseconds = (Clock.monotonic() - start).float_seconds() * 1e9 / F64(rounds * sample_count)
  Console.print(
    "  {name.pad_end(16)}{nanoseconds.to_fixed(1).pad_start(8)} ns   (checksum {checksum})"
  )
}

fn time_all<T: Real>(title: Str) {
  Console.print(title)
  time<T>("add", 5000, (a, b) => a.add(b))
  time<T>("add, canceling", 5000, (a, _) => a.sub(T.from_float(a.to_float())))
  time<T>("mul", 5000, (a, b) => a.mul(b))
  time<T>("div", 5000, (a, b) => a.div(b))
  time<T>("sqrt", 5000, (a, _) => a.abs().sqrt())
  time<T>("sin_cos", 500, (a, _) => {
    (sine, cosine) = a.sin_cos()
    sine.add(cosine)
  })
}

fn main() {
  time_all<DoubleDouble>("DoubleDouble")
  time_all<QuadDouble>("QuadDouble")
}
