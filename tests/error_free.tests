import multidouble { two_product, two_sum }
import random
import ./exact { Exact }
import ./samples { awkward_float }

fn check_sum(a: F64, b: F64) {
  (sum, error) = two_sum(a, b)
  expect sum == a + b
  expect Exact.sum_of([sum, error]).equals(Exact.sum_of([a, b]))
}

fn check_product(a: F64, b: F64) {
  (product, error) = two_product(a, b)
  expect product == a * b
  expect Exact.sum_of([product, error]).equals(Exact.of_float(a).mul(Exact.of_float(b)))
}

test "a sum and its error are exactly the true sum" (seed: Int) {
  var rng = random.new(seed)
  for _ in 0..50 {
    exponent = rng.between(-1074, 900)
    check_sum(
      awkward_float(edit rng, exponent),
      awkward_float(edit rng, exponent + rng.between(-110, 110)),
    )
  }
}

test "a sum is exact at the ends of the range" {
  ends = [0.0, 5e-324, -F64.smallest_normal(), 1.0, (-1.5).ldexp(971), F64.max_value()]
  a = each(ends)
  b = each(ends)
  if (a + b).is_finite() { check_sum(a, b) }
}

test "a product and its error are exactly the true product" (seed: Int) {
  var rng = random.new(seed)
  for _ in 0..50 {
    check_product(
      awkward_float(edit rng, rng.between(-484, 510)),
      awkward_float(edit rng, rng.between(-484, 510)),
    )
  }
}

test "a product is exact at the ends of the range" {
  check_product(F64.max_value(), 0.9999999999999999)
  check_product(F64.max_value(), 1.5e-323)
  check_product(1.0000000000000002.ldexp(-968), 1.0000000000000002)
  check_product(0.0, F64.max_value())
}
