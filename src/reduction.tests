import random
import ../tests/bounds { is_close_to_ratio }
import ../tests/exact { Exact }
import ../tests/exact_circle { modulo, nearest_right_angle, pi, split }
import ../tests/samples { awkward_float, falling_floats }

fn check_reduction<n>(words: [F64; n]) {
  step = pi.scaled(-8)
  (steps, rest) = split(Exact.sum_of(words), step)
  reduced = reduce(words)
  expect reduced.steps == modulo(steps, 512)
  expect is_close_to_ratio(reduced.fraction, rest, step, 53 * n - 1)
}

test "an angle of any size is split into steps and a fraction" (seed: Int) {
  var rng = random.new(seed)
  check_reduction(falling_floats<2>(edit rng, rng.between(-8, 1023)))
  check_reduction(falling_floats<4>(edit rng, rng.between(-8, 1023)))
}

test "the largest and smallest words find their digits" {
  check_reduction([F64.max_value(), -5e-324])
  check_reduction([-F64.max_value(), 1.0, F64.smallest_normal(), 5e-324])
}

test "the fraction is accurate when nearly all of the angle cancels" (seed: Int) {
  var rng = random.new(seed)
  angle = nearest_right_angle(Exact.of_float(awkward_float(edit rng, rng.between(0, 60))))
  [a, b, c, d] = angle.leading_words(4) else panic("there are four words")
  check_reduction([a, b])
  check_reduction([a, b, c, d])
}
