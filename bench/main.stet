// Times each operation at each precision.

import multidouble { DoubleDouble, QuadDouble, Real }
import random

const sample_count = 10_000
const round_count = 300

// Numbers of either sign, whose words are all in use.
fn samples<T: Real>() -> List<T> {
  var rng = random.new(1)
  List.filled_by(sample_count, _ => T.from_float(rng.normal()).mul(T.pi).div(T.from_int(3)))
}

// Prints the time that `operation` takes on a pair of samples. That's from the best of many
// rounds, since other programs can only slow one down.
fn time<T: Real>(name: Str, operation: fn(T, T) -> T) {
  left = samples<T>()
  right = left.reversed()
  var results = copy left, best = F64.infinity(), checksum = 0.0
  for round in 0..round_count {
    start = Clock.monotonic()
    for i in 0..sample_count { results[i] = operation(left[i], right[i]) }
    best = min(best, (Clock.monotonic() - start).float_seconds())
    checksum += results[round].to_float()
  }

  nanoseconds = (best * 1e9 / sample_count).to_fixed(1)
  Console.print("  {name.pad_end(16)}{nanoseconds.pad_start(7)} ns   (checksum {checksum})")
}

fn time_all<T: Real>(title: Str) {
  Console.print(title)
  time<T>("add", (a, b) => a.add(b))
  time<T>("add, canceling", (a, _) => a.sub(T.from_float(a.to_float())))
  time<T>("mul", (a, b) => a.mul(b))
  time<T>("div", (a, b) => a.div(b))
  time<T>("sqrt", (a, _) => a.abs().sqrt())
  time<T>("sin_cos", (a, _) => {
    (sine, cosine) = a.sin_cos()
    sine.add(cosine)
  })

  time<T>("exp", (a, _) => a.exp())
  time<T>("ln", (a, _) => a.abs().ln())
  time<T>("pow", (a, b) => a.abs().pow(b))
  time<T>("atan2", (a, b) => a.atan2(b))
  time<T>("wrap_angle", (a, _) => a.add(T.from_int(100)).wrap_angle())
  time<T>("smaller", (a, b) => a.smaller(b))
  time<T>("larger", (a, b) => a.larger(b))
  time<T>("limit", (a, b) => a.limit(b, T.from_int(1)))
  time<T>("sign", (a, _) => a.sign())
}

fn main() {
  time_all<DoubleDouble>("DoubleDouble")
  time_all<QuadDouble>("QuadDouble")
}
