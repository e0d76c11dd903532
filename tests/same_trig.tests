// The tuned sine and cosine give the very words that the plain ones do, from 1e-30 up. Below
// that, they only have to be within the bound, which trig.tests checks.

import multidouble { QuadDouble, Real }
import random
import ./numbers { sample }
import ./plain/trig as plain
import ./samples { any_exponent }

fn compare(long: QuadDouble) {
  short = long.to_double_double()
  expect long.sin_cos() == (long.sin(), long.cos())
  expect short.sin_cos() == (short.sin(), short.cos())
  if 0.0 < long.to_float().abs() < 1e-30 { return }

  expect long.sin_cos() == plain.long_sin_cos(long)
  expect short.sin_cos() == plain.short_sin_cos(short)
}

test "an angle of any size gets the plain version's sine and cosine" (seed: Int) {
  var rng = random.new(seed)
  for _ in 0..5 {
    compare(sample(edit rng, rng.between(-10, 7)))
    compare(sample(edit rng, rng.between(-120, 60)))
    compare(sample(edit rng, any_exponent(edit rng)))
  }
}

test "an angle next to a step, or halfway between two, gets the plain answers" (seed: Int) {
  var rng = random.new(seed)
  for _ in 0..10 {
    near = QuadDouble.pi.mul(QuadDouble.from_float(F64(rng.between(-9999, 9999)) / 512.0))
    compare(near.add(sample(edit rng, -rng.below(230))))
  }
}
