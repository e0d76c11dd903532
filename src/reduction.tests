import random
import ../tests/bounds { is_close_to_ratio }
import ../tests/exact { Exact }
import ../tests/exact_circle { modulo, nearest_right_angle, pi, split }
import ../tests/samples { awkward_float, falling_floats }

const step = pi.scaled(-8)

fn check_reduction<n>(words: [F64; n]) {
  (steps, rest) = split(Exact.sum_of(words), step)

  // No angle is known that cancels too far for `reduce`'s first try, but many do for fewer digits.
  for reduced in [reduce(words), reduce_from<n, n + 3>(words), reduce_from<n, n + 4>(words)] {
    expect reduced.steps == modulo(steps, 512)
    expect is_close_to_ratio(reduced.fraction, rest, step, 53 * n - 1)
  }

  check_digits(in_steps<n, 3 * n + 2>(words), rest)
  check_digits(in_steps<n, all_digits>(words), rest)
}

// The digits after the point are right, apart from the spoiled bits.
fn check_digits(digits: [Int], rest: Exact) {
  var fraction = Exact.whole(0)
  for i in 1..digits.size {
    fraction = fraction.add(Exact.whole(digits[i]).scaled(-digit_bits * i))
  }

  allowed = step.scaled(spoiled_bits - digit_bits * (digits.size - 1))
  expect fraction.mul(step).sub(rest).abs().is_at_most(allowed)
}

test "an angle of any size is split into steps and a fraction" (seed: Int) {
  var rng = random.new(seed)
  check_reduction(falling_floats<2>(edit rng, rng.between(-8, 1023)))
  check_reduction(falling_floats<4>(edit rng, rng.between(-8, 1023)))
}

test "the largest and smallest words find their digits" {
  check_reduction([F64.max_value(), -5e-324])
  check_reduction([-F64.max_value(), 1.0, F64.smallest_normal(), 5e-324])
}

test "the fraction is accurate when nearly all of the angle cancels" (seed: Int) {
  var rng = random.new(seed)
  angle = nearest_right_angle(Exact.of_float(awkward_float(edit rng, rng.between(0, 60))))
  [a, b, c, d] = angle.leading_words(4) else panic("there are four words")
  check_reduction([a, b])
  check_reduction([a, b, c, d])
}

test "all the digits reach below the smallest double, so no angle can be too near a right angle" {
  expect spoiled_bits - digit_bits * (all_digits - 1) < -1074 - 8

  // These digits stand for an angle that's 3 * 2^-1040 - 2^-1074 past a step.
  var digits = [0; all_digits]
  (digits[0], digits[20], digits[21], digits[22]) = (128, 3, -(1 << 18), 1)
  expect to_words<4, all_digits>(digits)
    == Reduced { steps: 128, fraction: [3.0.ldexp(-1040) - 5e-324, 0.0, 0.0, 0.0] }
}
