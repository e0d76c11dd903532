// Double-double arithmetic in its plainest form. The package has to give the same words.

import ../../src/error_free {
  lift_factor, ordered_two_sum, quotient_and_remainder, root_and_remainder, least_unlifted,
  two_product, two_sum,
}

pub type Words = [F64; 2]

pub fn neg(a: Words) -> Words { [-a[0], -a[1]] }

pub fn add(a: Words, b: Words) -> Words {
  (high, high_error) = two_sum(a[0], b[0])
  (low, low_error) = two_sum(a[1], b[1])
  (sum, error) = ordered_two_sum(high, high_error + low)
  normalized(sum, error + low_error)
}

pub fn mul(a: Words, b: Words) -> Words {
  (product, error) = two_product(a[0], b[0])
  normalized(product, error + a[1].mul_add(b[0], a[0].mul_add(b[1], a[1] * b[1])))
}

pub fn div(a: Words, b: Words) -> Words {
  (up, down) = if a[0].abs() < least_unlifted {
    (lift_factor, 1.0 / lift_factor)
  } else {
    (1.0, 1.0)
  }

  (quotient, remainder) = quotient_and_remainder(a[0] * up, b[0])
  correction = (-quotient).mul_add(b[1], a[1].mul_add(up, remainder)) / b[0]
  normalized(quotient * down, correction * down)
}

pub fn sqrt(a: Words) -> Words {
  (up, down) = if a[0] < least_unlifted {
    (lift_factor, 1.0 / lift_factor.sqrt())
  } else {
    (1.0, 1.0)
  }

  (root, remainder) = root_and_remainder(a[0] * up)
  correction = if root == 0.0 { 0.0 } else { a[1].mul_add(up, remainder) / (2.0 * root) }
  normalized(root * down, correction * down)
}

pub fn normalized(high: F64, low: F64) -> Words {
  (sum, error) = ordered_two_sum(high, low)
  if sum.is_finite() { [sum, error] } else { [F64.nan(); 2] }
}
