// Judges a result's words against the exact answer. `bits` states the bound: the error may be
// 2^-bits of the true answer, and another 2^-1070 for underflow.

import ./exact { Exact, descend_without_overlap, is_in_normal_form }

const underflow = Exact.power_of_two(-1070)

// A result may be NaN only if the true answer is above this.
const safe_limit = Exact.power_of_two(1023)

// Whether `result` is an acceptable value of numerator / denominator.
pub fn is_close_to_ratio(result: [F64], numerator: Exact, denominator: Exact, bits: Int) -> Bool {
  if result[0].is_nan() {
    return not numerator.abs().is_at_most(safe_limit.mul(denominator.abs()))
  }

  error = Exact.sum_of(result).mul(denominator).sub(numerator).abs()
  allowed = numerator.abs().scaled(-bits).add(underflow.mul(denominator.abs()))
  is_well_formed(result) and error.is_at_most(allowed)
}

pub fn is_close(result: [F64], truth: Exact, bits: Int) -> Bool {
  is_close_to_ratio(result, truth, Exact.whole(1), bits)
}

pub fn is_close_to_root(result: [F64], square: Exact, bits: Int) -> Bool {
  if result[0].is_nan() or result[0] < 0.0 { return false }

  root = Exact.sum_of(result)
  low = Exact.whole(1).sub(Exact.power_of_two(-bits))
  high = Exact.whole(1).add(Exact.power_of_two(-bits))
  is_well_formed(result)
    and square.mul(low).mul(low).is_at_most(root.mul(root))
    and root.mul(root).is_at_most(square.mul(high).mul(high))
}

fn is_well_formed(words: [F64]) -> Bool {
  descend_without_overlap(words) and is_in_normal_form(words)
}

test "a bad answer is refused" {
  one = Exact.whole(1)
  expect is_close([1.0, 1.0.ldexp(-100)], one, 100)
    and not is_close([1.0, 1.5.ldexp(-100)], one, 100)
  expect not is_close([0.5, 0.5], one, 100) and not is_close([F64.nan(), 0.0], one, 100)
  expect is_close_to_root([1.0, 1.0.ldexp(-100)], one, 100)
  expect not is_close_to_root([1.0, (-1.5).ldexp(-100)], one, 100)
  expect not is_close_to_root([-1.0, 0.0], one, 100)
}
