import random
import ../tests/samples { any_exponent, awkward_float }

test "the processor rounds as the proofs suppose, on ties and sums that cancel" (seed: Int) {
  var rng = random.new(seed)
  exponent = any_exponent(edit rng)
  x = awkward_float(edit rng, exponent)
  expect try_ieee(x, awkward_float(edit rng, exponent - rng.below(56)), x) succeeds

  y = awkward_float(edit rng, rng.between(-60, 60))
  z = if rng.chance(0.5) { -(x * y) } else { (x * y).ldexp(rng.between(-56, 56)) }
  expect try_ieee(x, y, z) succeeds
}

test "the processor rounds as the proofs suppose at the ends of the range" {
  ends = [0.0, 5e-324, 0.5, 1.5, F64.smallest_normal(), 1.0.ldexp(970), F64.max_value()]
  x = each(ends[..] + [F64.infinity(), F64.nan()])
  y = each(ends[..] + [F64.infinity(), F64.nan()])
  for z in [-0.0, 5e-324, -F64.max_value(), -F64.infinity(), F64.nan()] {
    expect try_ieee(x, y, z) succeeds
    expect try_ieee(x, -y, z) succeeds
  }
}
