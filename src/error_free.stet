// Sums and products that return their own rounding error. Everything else is built on these.

// Knuth's sum: the rounded sum, and exactly what rounding left out.
pub inline fn two_sum(a: F64, b: F64) -> (F64, F64) {
  sum = a + b
  from_b = sum - a
  from_a = sum - from_b
  (sum, (a - from_a) + (b - from_b))
}

// Dekker's sum, which is half the work. It's exact if `large` is zero, or its exponent is at least
// that of `small`.
pub inline fn ordered_two_sum(large: F64, small: F64) -> (F64, F64) {
  sum = large + small
  (sum, small - (sum - large))
}

// What's known of two terms. With `larger_first`, the first is zero or well above the second.
pub type Order = either | larger_first

pub inline fn two_sum_in(order: Order, a: F64, b: F64) -> (F64, F64) {
  if order is :larger_first { ordered_two_sum(a, b) } else { two_sum(a, b) }
}

// The rounded product, and exactly what rounding left out.
pub inline fn two_product(a: F64, b: F64) -> (F64, F64) {
  product = a * b
  (product, a.mul_add(b, -product))
}

// The rounded quotient, and exactly what's left of `a` after taking that many `b`s from it.
pub inline fn quotient_and_remainder(a: F64, b: F64) -> (F64, F64) {
  quotient = a / b
  (quotient, (-quotient).mul_add(b, a))
}

// The rounded square root, and exactly what's left of `a` after taking its square.
pub inline fn root_and_remainder(a: F64) -> (F64, F64) {
  root = a.sqrt()
  (root, (-root).mul_add(root, a))
}

// The remainders of a number below `least_unlifted` may underflow, though its quotient or root is
// far from doing so. Such a number is first multiplied by `lift_factor`, which is an exact square.
pub const least_unlifted = 1.0.ldexp(-780)
pub const lift_factor = 1.0.ldexp(400)

// Zero is common and needs no lifting, so it's left out, and without a branch of its own.
pub inline fn needs_lifting(x: F64) -> Bool { (x.abs() < least_unlifted) & (x != 0.0) }

// Twice the root of a number that needs no lifting. It's never zero, so zero needs no branch.
pub inline fn root_divisor(root: F64) -> F64 { root.mul_add(2.0, least_unlifted) }
