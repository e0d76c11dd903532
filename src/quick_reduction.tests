import random { Rng }
import ../tests/exact { Exact }
import ../tests/exact_circle { pi }
import ../tests/samples { falling_floats }

// Returns whether the quick way gave an answer.
fn compare<n>(words: [F64; n]) -> Bool {
  reduced = try_reduce(words) else return false
  expect reduced == reduction.reduce(words)
  true
}

test "an answer is the one that the exact method gives" (seed: Int) {
  var rng = random.new(seed)
  for _ in 0..50 {
    floats = falling_floats<4>(edit rng, rng.between(-7, 32))
    _ = compare(expansion.round_sum<2, 4>(floats))
    _ = compare(expansion.round_sum<4, 4>(floats))
  }
}

test "nearly every everyday angle gets an answer" {
  var rng = random.new(1), answered = 0
  for _ in 0..500 {
    floats = falling_floats<4>(edit rng, rng.between(-7, 6))
    answered += Int(compare(expansion.round_sum<2, 4>(floats)))
    answered += Int(compare(expansion.round_sum<4, 4>(floats)))
  }

  expect answered >= 990
}

test "an angle that nearly cancels is left to the exact method" {
  [a, b, c, d] =
    pi.mul(Exact.whole(each(1..20))).leading_words(4) else panic("there are four words")
  expect not compare([a, b]) and not compare([a, b, c, d])
}

// Comparing answers only shows a margin that's too small if an angle happens to round at its edge.
// This measures the error itself, against a sixteenth of the doubt, to leave reduction.reduce room.
fn check_margin<n>(words: [F64; n]) {
  Estimate { rounded, fraction, rest, doubt } = estimate(words)
  step = pi.scaled(-8)
  steps = Exact.sum_of([rounded, -rounder, rest]).add(Exact.sum_of(fraction))
  error = steps.mul(step).sub(Exact.sum_of(words)).abs()
  expect error.is_at_most(Exact.of_float(doubt.abs()).mul(step).scaled(-4))
}

fn check_margins(angle: Exact) {
  [a, b, c, d] = angle.leading_words(4) else panic("there are four words")
  check_margin([a, b])
  check_margin([a, b, c, d])
}

fn awkward_angle(edit rng: Rng, exponent: Int) -> Exact {
  Exact.sum_of(falling_floats<4>(edit rng, exponent))
}

test "an estimate is well within its doubt" (seed: Int) {
  var rng = random.new(seed)
  for _ in 0..5 { check_margins(awkward_angle(edit rng, rng.between(-8, 29))) }
}

test "an estimate that cancels, down to any level, is well within its doubt" (seed: Int) {
  var rng = random.new(seed)
  for _ in 0..5 {
    half_steps = Exact.whole(1 + rng.below(1 << rng.between(1, 36)))
    check_margins(pi.mul(half_steps).scaled(-9).add(awkward_angle(edit rng, -rng.between(20, 230))))
  }
}

test "the two methods agree on the largest angles tried, which are most in doubt" (seed: Int) {
  var rng = random.new(seed)
  for _ in 0..100 {
    floats = falling_floats<4>(edit rng, rng.between(24, 29))
    _ = compare(expansion.round_sum<2, 4>(floats))
    _ = compare(expansion.round_sum<4, 4>(floats))
  }
}

test "the two methods agree where a fraction is next to a tie between its words" (seed: Int) {
  var rng = random.new(seed)
  for _ in 0..20 {
    fraction = falling_floats<4>(edit rng, -2)
    tied = rng.between(1, 3)
    (_, exponent) = fraction[tied - 1].frexp()
    steps = Exact.sum_of(fraction[..tied])
      .add(Exact.power_of_two(exponent - 54))
      .add(Exact.whole(1 + rng.below(1 << rng.between(1, 32))))
    [a, b, c, d] = pi.mul(steps).scaled(-8).leading_words(4) else panic("there are four words")
    _ = compare([a, b])
    _ = compare([a, b, c, d])
  }
}
