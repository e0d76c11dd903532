// This file is only here for its proofs, whose reasons are in proofs/. `is_ieee()` says that the
// processor rounds as IEEE 754 requires, and `value` is a double's exact value.

import ./multidouble { DoubleDouble, QuadDouble, Real, two_product, two_sum }
import ./proofs/error_free { product_is_exact, sorted_sum_is_exact, splits }
import ./proofs/ieee { compares, is_ieee, signs, true_product, value }

// Each operation claims that it never allocates, apart from these, which are shared by the
// precisions or built into the language.
pub fn shared_operations(short: DoubleDouble, long: QuadDouble) -> Bool {
  claim never allocates

  short.sin() < short.cos() or long.sin() < long.cos() or short.to_float() == long.to_float()
}

// Unless it overflows, a sum and its error add up to exactly the true sum.
pub proof fn two_sum_loses_nothing(a: F64, b: F64) {
  require is_ieee(), (a + b).is_finite()
  claim splits(two_sum(a, b), value(a) + value(b))

  if a.abs() >= b.abs() { sorted_sum_is_exact(a, b) } else { sorted_sum_is_exact(b, a) }
}

const least_exact_product = 1.0.ldexp(-968)

// Unless it overflows or is below 2^-968, a product and its error add up to exactly the true
// product.
pub proof fn two_product_loses_nothing(a: F64, b: F64) {
  require is_ieee(), (a * b).is_finite()
  require (a * b).abs() >= least_exact_product or a == 0.0 or b == 0.0
  claim splits(two_product(a, b), true_product(a, b))

  signs(a * b)
  compares((a * b).abs(), least_exact_product)
  prove value(least_exact_product) == 1 << (2148 - 968) by {
    unfold ieee.units(least_exact_product)
  }

  product_is_exact(a, b)
}
