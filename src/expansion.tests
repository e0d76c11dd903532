import random
import ../tests/exact { Exact, descend_without_overlap, is_in_normal_form }
import ../tests/samples { awkward_float, falling_floats }

const half_place = 1.0.ldexp(-53)
const odd = 1.0000000000000002

fn check_rounding<n, count>(terms: [F64; count]) {
  words = round_sum<n, count>(terms)
  expect Exact.sum_of(words).equals(Exact.sum_of(Exact.sum_of(terms).leading_words(n)))
  expect is_in_normal_form(words) and descend_without_overlap(words) and is_normal(words)
}

test "a sum is rounded to its leading words, in any order" (seed: Int) {
  var rng = random.new(seed)
  for _ in 0..10 {
    var terms = falling_floats<6>(edit rng, rng.between(-1074, 1000))
    rng.shuffle(edit terms)
    check_rounding<2, 6>(terms)
    check_rounding<4, 6>(terms)
  }
}

test "terms may overlap and cancel" (seed: Int) {
  var rng = random.new(seed)
  for _ in 0..10 {
    var terms = [0.0; 8]
    for i in 0..6 { terms[i] = awkward_float(edit rng, rng.between(-200, 0)) }
    (terms[6], terms[7]) = (-terms[0], -terms[1].nextafter(0.0))
    rng.shuffle(edit terms)
    check_rounding<4, 8>(terms)
  }
}

test "a distant word breaks a tie" {
  expect round_sum<4, 2>([1.0, half_place]) == [1.0, half_place, 0.0, 0.0]
  expect round_sum<4, 3>([1.0, half_place, 1e-200]) == [odd, -half_place, 1e-200, 0.0]
  expect round_sum<4, 3>([1.0, half_place, -1e-200]) == [1.0, half_place, -1e-200, 0.0]

  // With only two words, the distant one is lost, and the tie is back.
  expect round_sum<2, 3>([1.0, half_place, 1e-200]) == [1.0, half_place]
}

test "is_normal accepts just the normal form" (seed: Int) {
  var rng = random.new(seed)
  for _ in 0..20 {
    words = falling_floats<4>(edit rng, rng.between(-1074, 1000))
    expect is_normal(words) == is_in_normal_form(words)
    expect is_normal(words) or not is_clearly_normal(words)
  }
}

test "is_normal is exact on both sides of a tie" {
  for first in [1.0, odd, -1.0, 2.0.nextafter(0.0)] {
    for tie in [half_place, -half_place, half_place / 2.0, -half_place / 2.0] {
      for second in [tie.nextafter(0.0), tie, tie.nextafter(2.0 * tie)] {
        for third in [0.0, 1e-200, -1e-200] {
          words = [first, second, third, 0.0]
          expect is_normal(words) == is_in_normal_form(words)
          expect is_normal(words) or not is_clearly_normal(words)
        }
      }
    }
  }
}

test "a sum that's out of range is NaN" {
  bad = each(F64.max_value(), F64.infinity(), F64.nan())
  expect round_sum<4, 3>([F64.max_value(), bad, 1.0]).all(word => word.is_nan())
  expect not is_clearly_normal([F64.infinity(), 0.0, 0.0, 0.0])
  expect not is_normal([F64.infinity(), 0.0, 0.0, 0.0])
}
