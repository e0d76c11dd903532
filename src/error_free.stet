// Sums and products that return their own rounding error. Everything else is built on these.

// Knuth's sum: the rounded sum, and exactly what rounding left out.
pub inline fn two_sum(a: F64, b: F64) -> (F64, F64) {
  sum = a + b
  from_b = sum - a
  from_a = sum - from_b
  (sum, (a - from_a) + (b - from_b))
}

// Dekker's sum, which is half the work. It's exact if `large` is zero, or its exponent is at least
// that of `small`.
pub inline fn ordered_two_sum(large: F64, small: F64) -> (F64, F64) {
  sum = large + small
  (sum, small - (sum - large))
}

// The rounded product, and exactly what rounding left out.
pub inline fn two_product(a: F64, b: F64) -> (F64, F64) {
  product = a * b
  (product, a.mul_add(b, -product))
}
