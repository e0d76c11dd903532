// This file is only here for its proofs, whose reasons are in proofs/. `is_ieee()` says that the
// processor rounds as IEEE 754 requires, and `value` is a double's exact value.

import ./multidouble { DoubleDouble, QuadDouble, Real, two_product, two_sum }
import ./src/expansion
import ./proofs/form_tests { long_test_is_right, quick_test_is_sound, short_test_is_right }
import ./proofs/ieee { compares, is_ieee, signs, true_product, units, value }
import ./proofs/lossless { product_is_exact, sorted_sum_is_exact, splits }
import ./proofs/normal_form { descend_without_overlap, is_normal_form, normal_words_descend }

// Each operation claims that it never allocates, apart from these, which are shared by the
// precisions or built into the language.
pub fn shared_operations(short: DoubleDouble, long: QuadDouble) -> Bool {
  claim never allocates

  short.sin() < short.cos() or long.sin() < long.cos() or short.to_float() == long.to_float()
}

// Unless it overflows, a sum and its error add up to exactly the true sum.
pub proof fn two_sum_loses_nothing(a: F64, b: F64) {
  require is_ieee(), (a + b).is_finite()
  claim splits(two_sum(a, b), value(a) + value(b))

  if a.abs() >= b.abs() { sorted_sum_is_exact(a, b) } else { sorted_sum_is_exact(b, a) }
}

const least_exact_product = 1.0.ldexp(-968)

// Unless it overflows or is below 2^-968, a product and its error add up to exactly the true
// product.
pub proof fn two_product_loses_nothing(a: F64, b: F64) {
  require is_ieee(), (a * b).is_finite()
  require (a * b).abs() >= least_exact_product or a == 0.0 or b == 0.0
  claim splits(two_product(a, b), true_product(a, b))

  signs(a * b)
  compares((a * b).abs(), least_exact_product)
  prove value(least_exact_product) == 1 << (2148 - 968) by { unfold units(least_exact_product) }

  product_is_exact(a, b)
}

// Unless a number is NaN, each of its words is the double that's nearest to what the earlier ones
// leave. So they descend in size, and don't overlap.
pub proof fn short_words_never_overlap(x: DoubleDouble) {
  require is_ieee(), not x.is_nan()
  claim is_normal_form(x.words) and descend_without_overlap(x.words)

  short_test_is_right(x.words)
  normal_words_descend(x.words)
}

pub proof fn long_words_never_overlap(x: QuadDouble) {
  require is_ieee(), not x.is_nan()
  claim is_normal_form(x.words) and descend_without_overlap(x.words)

  if expansion.is_clearly_normal(x.words) { quick_test_is_sound(x.words) }
  long_test_is_right(x.words)
  normal_words_descend(x.words)
}
