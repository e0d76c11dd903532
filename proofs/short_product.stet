// The product in src/double_words.stet.

import ../src/double_words { Words, is_normal, product }
import ../src/error_free { ordered_two_sum, two_product }
import ./form_tests { short_test_is_right }
import ./ieee { is_ieee, true_product, units, value }
import ./normal_form { is_normal_form, word_follows }
import ./products {
  added_sizes, first_product_decides, fused_sizes, is_within_or_underflows, multiplied_sizes,
  product_size, product_sizes, products_fall, tiny_is_in_order, total_units,
}
import ./rounding { least }
import ./short_words { ordered_words_settle }
import ./steps { sized }

proof fn whole_product(a: Words, b: Words) {
  claim total_units(a) * total_units(b)
    == true_product(a[0], b[0])
      + true_product(a[0], b[1])
      + true_product(a[1], b[0])
      + true_product(a[1], b[1])

  prove total_units(a) == units(a[0]) + units(a[1]) and total_units(b) == units(b[0]) + units(b[1])
}

spec fn low_word(a: Words, b: Words) -> F64 {
  two_product(a[0], b[0]).1 + a[1].mul_add(b[0], a[0].mul_add(b[1], a[1] * b[1]))
}

// The four roundings come to 6u² of the first words' product.
proof fn low_word_is_close(a: Words, b: Words) {
  spec (high, low) = (a[0] * b[0], low_word(a, b))
  spec error = value(high) + value(low) - total_units(a) * total_units(b)

  require is_ieee(), is_normal_form(a), is_normal_form(b), low.is_finite()

  claim is_within_or_underflows(value(high) + value(low), total_units(a) * total_units(b), 103)
  claim high.is_finite() and (sized(low) <= sized(high) or sized(low) < (1 << 53) * least())

  (last, e00) = (a[1] * b[1], two_product(a[0], b[0]).1)
  inner = a[0].mul_add(b[1], last)
  outer = a[1].mul_add(b[0], inner)
  main = product_size(a[0], b[0])
  word_follows(a, 1)
  word_follows(b, 1)
  products_fall(a[0], b[0], b[1])
  products_fall(b[0], a[0], a[1])
  products_fall(a[1], b[0], b[1])
  added_sizes(e00, outer)
  fused_sizes(a[1], b[0], inner)
  fused_sizes(a[0], b[1], last)
  multiplied_sizes(a[1], b[1])
  product_sizes(a[0], b[0])
  whole_product(a, b)
  prove (1 << 106) * (error - 8 * least()) <= 7 * main
  prove (1 << 106) * (-error - 8 * least()) <= 7 * main
  first_product_decides(true_product(a[0], b[0]), total_units(a) * total_units(b))
}

pub proof fn short_product_is_close(a: Words, b: Words) {
  spec words = product(a, b)

  require is_ieee(), is_normal(a) or a[0].is_nan(), is_normal(b) or b[0].is_nan()

  claim if words[0].is_finite() {
    is_normal(words)
      and is_within_or_underflows(
        value(words[0]) + value(words[1]),
        total_units(a) * total_units(b),
        103,
      )
  }

  (high, low) = (a[0] * b[0], low_word(a, b))
  if words[0].is_finite() {
    prove high.is_finite() and low.is_finite() and a[0].is_finite() and b[0].is_finite()
    short_test_is_right(a)
    short_test_is_right(b)
    low_word_is_close(a, b)
    tiny_is_in_order(high, low)
    ordered_words_settle(high, low)
  }
}
