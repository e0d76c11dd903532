import random
import ../tests/exact { Exact }
import ../tests/exact_circle { pi }
import ../tests/samples { falling_floats }

// Returns whether the quick way gave an answer.
fn compare<n>(words: [F64; n]) -> Bool {
  reduced = try_reduce(words) else return false
  expect reduced == reduction.reduce(words)
  true
}

test "an answer is the one that the exact method gives" (seed: Int) {
  var rng = random.new(seed)
  for _ in 0..50 {
    floats = falling_floats<4>(edit rng, rng.between(-7, 32))
    _ = compare(expansion.round_sum<2, 4>(floats))
    _ = compare(expansion.round_sum<4, 4>(floats))
  }
}

test "nearly every everyday angle gets an answer" {
  var rng = random.new(1), answered = 0
  for _ in 0..500 {
    floats = falling_floats<4>(edit rng, rng.between(-7, 6))
    answered += Int(compare(expansion.round_sum<2, 4>(floats)))
    answered += Int(compare(expansion.round_sum<4, 4>(floats)))
  }

  expect answered >= 990
}

test "an angle that nearly cancels is left to the exact method" {
  [a, b, c, d] =
    pi.mul(Exact.whole(each(1..20))).leading_words(4) else panic("there are four words")
  expect not compare([a, b]) and not compare([a, b, c, d])
}
