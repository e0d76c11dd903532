// The product in src/quad_words.stet.

import ../src/error_free { ordered_two_sum, two_product, two_sum }
import ../src/quad_words { Words, product, seven_sum }
import ./ieee { adds, is_ieee, multiplies, subtracts, true_product, units, value }
import ./lossless {
  are_ordered, in_places, ordered_sum_is_exact, product_of_sizes, sizes_keep_order, sum_is_exact,
  unit_place,
}
import ./multiples { divides_sum, is_power, multiple, powers_double, size }
import ./normal_form { is_normal_form, is_within, word_follows }
import ./products {
  added_sizes, error_is_in_order, first_product_decides, fused_sizes, grid, is_within_or_underflows,
  magnitude, product_is_on_grid, product_size, product_sizes, products_fall, tiny_is_in_order,
  total_units,
}
import ./rounding { fits, keeps_multiples, last_place, least, rounded }
import ./steps {
  lost, on_grid, pair_is_ordered, rounded_sum, rounded_sum_sizes, rounds_slightly, sized,
  smaller_or_ordered, sum_sizes, word_sizes,
}

// The steps of the product, under the names that they have there.
spec data Steps {
  level0: F64,
  e00: F64,
  p01: F64,
  e01: F64,
  p10: F64,
  e10: F64,
  cross: F64,
  f2: F64,
  level1: F64,
  g2: F64,
  p02: F64,
  e02: F64,
  p20: F64,
  e20: F64,
  p11: F64,
  e11: F64,
  level2: F64,
  errors: F64,
  products: F64,
}

spec fn steps_of(a: Words, b: Words) -> Steps {
  (level0, e00) = two_product(a[0], b[0])
  (p01, e01) = two_product(a[0], b[1])
  (p10, e10) = two_product(a[1], b[0])
  (cross, f2) = two_sum(p01, p10)
  (level1, g2) = ordered_two_sum(e00, cross)
  (p02, e02) = two_product(a[0], b[2])
  (p20, e20) = two_product(a[2], b[0])
  (p11, e11) = two_product(a[1], b[1])
  (level2, errors) = seven_sum([p02, p20, e01, e10, p11, f2, g2])
  products = a[0].mul_add(
    b[3],
    a[3].mul_add(b[0], a[1].mul_add(b[2], a[2].mul_add(b[1], (e02 + e20) + e11))),
  )
  Steps {
    level0,
    e00,
    p01,
    e01,
    p10,
    e10,
    cross,
    f2,
    level1,
    g2,
    p02,
    e02,
    p20,
    e20,
    p11,
    e11,
    level2,
    errors,
    products,
  }
}

spec fn are_numbers(a: Words, b: Words) -> Bool {
  is_ieee() and is_normal_form(a) and is_normal_form(b)
}

// Each term counts for as many roundings of the errors as it can reach.
proof fn seven_sum_sizes(t0: F64, t1: F64, t2: F64, t3: F64, t4: F64, t5: F64, t6: F64) {
  spec pair = seven_sum([t0, t1, t2, t3, t4, t5, t6])
  spec most = sized(t0) + sized(t1) + sized(t2) + sized(t3) + sized(t4) + sized(t5) + sized(t6)
  spec weighted = 9 * (sized(t0) + sized(t1) + sized(t2) + sized(t3))
    + 7 * (sized(t4) + sized(t5))
    + 4 * sized(t6)
  spec loss = value(t0)
    + value(t1)
    + value(t2)
    + value(t3)
    + value(t4)
    + value(t5)
    + value(t6)
    - value(pair.0)
    - value(pair.1)

  require is_ieee(), pair.1.is_finite()

  claim t0.is_finite() and t1.is_finite() and t2.is_finite() and t3.is_finite()
  claim t4.is_finite() and t5.is_finite() and t6.is_finite() and pair.0.is_finite()
  claim sized(pair.0) <= 2 * most and (1 << 51) * sized(pair.1) <= most
  claim -5 * weighted <= (1 << 108) * loss <= 5 * weighted

  (first, e1) = two_sum(t0, t1)
  (second, e2) = two_sum(t2, t3)
  (left, e3) = two_sum(first, second)
  (partial, e4) = two_sum(t4, t5)
  (right, e5) = two_sum(partial, t6)
  e6 = two_sum(left, right).1
  added_sizes(((e1 + e2) + e3) + (e4 + e5), e6)
  added_sizes((e1 + e2) + e3, e4 + e5)
  added_sizes(e4, e5)
  added_sizes(e1 + e2, e3)
  added_sizes(e1, e2)
  sum_sizes(left, right)
  sum_sizes(partial, t6)
  sum_sizes(t4, t5)
  sum_sizes(first, second)
  sum_sizes(t2, t3)
  sum_sizes(t0, t1)
}

proof fn cross_product_is_small(x: F64, y: F64, next: F64) {
  require x.is_finite(), y.is_finite(), 2 * size(value(next)) <= last_place(value(y))
  claim 2 * product_size(x, next) <= ((1 << 53) - 1) * grid(x, y)

  in_places(x)
  product_of_sizes(units(x), ((1 << 53) - 1) * unit_place(x), 2 * units(next), unit_place(y))
}

// Both bounds are doubles, so rounding doesn't pass them.
proof fn cross_is_small(step: Int, first: Int, second: Int) {
  spec most = ((1 << 53) - 1) * step

  require is_power(step),
    step > least(),
    2 * magnitude(first) <= most,
    2 * magnitude(second) <= most

  claim size(rounded(rounded(first) + rounded(second))) <= most

  half = step / 2
  powers_double(step, least())
  multiple(step, (1 << 53) - 1)
  fits(half, ((1 << 53) - 1) * half)
  sizes_keep_order(first, ((1 << 53) - 1) * half)
  sizes_keep_order(second, ((1 << 53) - 1) * half)
  sizes_keep_order(rounded(first) + rounded(second), most)
}

// At the edge of underflow, `cross` can just reach 2^53 of the smallest double, and be out of
// order.
proof fn tiny_term_loses_little(x: F64, y: F64) {
  spec pair = ordered_two_sum(x, y)

  require is_ieee(), pair.1.is_finite(), are_ordered(x, y) or sized(y) <= ((1 << 53) + 99) * least()

  claim x.is_finite() and y.is_finite() and pair.0.is_finite()
  claim -4 * least() <= value(x) + value(y) - value(pair.0) - value(pair.1) <= 4 * least()
  claim (1 << 53) * sized(pair.1) <= sized(pair.0) + (1 << 55) * least()
  claim 999 * sized(pair.0) <= 1000 * (sized(x) + sized(y))

  prove (pair.0 - x).is_finite() and pair.0.is_finite() and y.is_finite()
  rounded_sum(x, y)
  rounded_sum_sizes(x, y)
  unfold sized(pair.1)
  unfold sized(y)
  if are_ordered(x, y) {
    ordered_sum_is_exact(x, y)
  } else {
    subtracts(pair.0, x)
    rounds_slightly(value(pair.0) - value(x))
    subtracts(y, pair.0 - x)
    rounds_slightly(value(y) - value(pair.0 - x))
    prove size(value(pair.0 - x) - (value(y) - lost(x, y))) * 100 <= 201 * least()
    prove size(value(pair.1) - lost(x, y)) <= 4 * least()
  }
}

proof fn terms_are_finite(x: F64, y: F64) {
  require ordered_two_sum(x, y).1.is_finite()
  claim x.is_finite() and y.is_finite()
}

proof fn steps_are_finite(a: Words, b: Words) {
  spec s = steps_of(a, b)

  require is_ieee(), s.errors.is_finite(), s.products.is_finite()

  claim s.e01.is_finite() and s.e10.is_finite() and s.f2.is_finite() and s.g2.is_finite()
  claim s.e00.is_finite() and s.e02.is_finite() and s.e20.is_finite() and s.e11.is_finite()

  seven_sum_sizes(s.p02, s.p20, s.e01, s.e10, s.p11, s.f2, s.g2)
  terms_are_finite(s.e00, s.cross)
  start = (s.e02 + s.e20) + s.e11
  fused_sizes(a[0], b[3], a[3].mul_add(b[0], a[1].mul_add(b[2], a[2].mul_add(b[1], start))))
  fused_sizes(a[3], b[0], a[1].mul_add(b[2], a[2].mul_add(b[1], start)))
  fused_sizes(a[1], b[2], a[2].mul_add(b[1], start))
  fused_sizes(a[2], b[1], start)
}

spec fn can_multiply(a: Words, b: Words) -> Bool {
  are_numbers(a, b) and steps_of(a, b).errors.is_finite() and steps_of(a, b).products.is_finite()
}

proof fn cross_is_in_order(a: Words, b: Words) {
  spec s = steps_of(a, b)

  require can_multiply(a, b)

  claim are_ordered(s.e00, s.cross) or sized(s.cross) <= ((1 << 53) + 99) * least()
  claim max(sized(s.p01), sized(s.p10)) <= (1 << 53) * max(grid(a[0], b[0]), least())

  steps_are_finite(a, b)
  word_follows(a, 1)
  word_follows(b, 1)
  product_sizes(a[0], b[1])
  product_sizes(a[1], b[0])
  sum_sizes(s.p01, s.p10)
  cross_product_is_small(a[0], b[0], b[1])
  cross_product_is_small(b[0], a[0], a[1])
  prove 2 * product_size(a[1], b[0]) <= ((1 << 53) - 1) * grid(a[0], b[0])
  if grid(a[0], b[0]) > least() {
    product_is_on_grid(a[0], b[0])
    multiplies(a[0], b[1])
    multiplies(a[1], b[0])
    adds(s.p01, s.p10)
    cross_is_small(grid(a[0], b[0]), true_product(a[0], b[1]), true_product(a[1], b[0]))
    error_is_in_order(a[0], b[0], s.cross)
  }
}

// The terms of levels 1 and 2, in terms of the larger of the two cross products.
proof fn level2_sizes(a: Words, b: Words) {
  spec s = steps_of(a, b)
  spec most = max(product_size(a[0], b[1]), product_size(a[1], b[0]))

  require can_multiply(a, b)

  claim (1 << 53) * most <= product_size(a[0], b[0])
  claim most <= 2 * max(sized(s.p01), sized(s.p10)) + 9 * least()
  claim 9 * sized(s.cross) <= 19 * most + 99 * least()
  claim (1 << 53) * 99 * max(sized(s.p02), max(sized(s.p20), sized(s.p11)))
    <= 100 * most + (1 << 63) * least()
  claim (1 << 53) * max(sized(s.e01), sized(s.e10)) <= most + (1 << 53) * least()
  claim (1 << 53) * sized(s.f2) <= sized(s.cross)

  steps_are_finite(a, b)
  word_sizes(a)
  word_sizes(b)
  products_fall(a[0], b[0], b[1])
  products_fall(b[0], a[0], a[1])
  products_fall(a[0], b[1], b[2])
  products_fall(b[0], a[1], a[2])
  products_fall(a[1], b[0], b[1])
  product_sizes(a[0], b[1])
  product_sizes(a[1], b[0])
  product_sizes(a[0], b[2])
  product_sizes(a[2], b[0])
  product_sizes(a[1], b[1])
  sum_sizes(s.p01, s.p10)
}

// Level 2 is far below level 1, or else below cross products that cancel, and so are on its grid.
proof fn levels_are_in_order(a: Words, b: Words) {
  spec s = steps_of(a, b)

  require can_multiply(a, b)

  claim are_ordered(s.level0, s.level1)
  claim are_ordered(s.level0, s.level2) and are_ordered(s.level1, s.level2)

  steps_are_finite(a, b)
  level2_sizes(a, b)
  cross_is_in_order(a, b)
  product_sizes(a[0], b[0])
  tiny_term_loses_little(s.e00, s.cross)
  seven_sum_sizes(s.p02, s.p20, s.e01, s.e10, s.p11, s.f2, s.g2)
  tiny_is_in_order(s.level1, s.level2)
  smaller_or_ordered(s.level0, s.level2)
  if sized(s.level2) >= (1 << 53) * least() and sized(s.level1) < sized(s.level2) {
    prove 4 * sized(s.level2) <= max(sized(s.p01), sized(s.p10))
    error_is_in_order(a[0], b[0], s.level2)
    sum_sizes(s.p01, s.p10)
    on_grid(s.p01, s.p10, s.level2)
    prove are_ordered(s.cross, s.level2)
    adds(s.e00, s.cross)
    divides_sum(last_place(value(s.level2)), value(s.e00), value(s.cross))
    keeps_multiples(last_place(value(s.level2)), value(s.e00) + value(s.cross))
  }
}

spec fn level3_products(a: Words, b: Words) -> Int {
  true_product(a[0], b[3])
    + true_product(a[3], b[0])
    + true_product(a[1], b[2])
    + true_product(a[2], b[1])
}

// The products that the formula leaves out.
spec fn dropped(a: Words, b: Words) -> Int {
  true_product(a[1], b[3])
    + true_product(a[2], b[2])
    + true_product(a[3], b[1])
    + true_product(a[2], b[3])
    + true_product(a[3], b[2])
    + true_product(a[3], b[3])
}

proof fn whole_product(a: Words, b: Words) {
  claim total_units(a) * total_units(b)
    == true_product(a[0], b[0])
      + true_product(a[0], b[1])
      + true_product(a[1], b[0])
      + true_product(a[0], b[2])
      + true_product(a[2], b[0])
      + true_product(a[1], b[1])
      + level3_products(a, b)
      + dropped(a, b)

  prove total_units(a) == units(a[0]) + units(a[1]) + units(a[2]) + units(a[3])
  prove total_units(b) == units(b[0]) + units(b[1]) + units(b[2]) + units(b[3])
}

// Word i times word j is u^(i + j) of the first words' product at most.
proof fn falls(a: Words, b: Words, i: Int, j: Int) {
  require is_normal_form(a), is_normal_form(b), 0 <= i < 4, 0 <= j < 4
  decreases i + j
  claim (1 << (53 * (i + j))) * product_size(a[i], b[j]) <= product_size(a[0], b[0])

  word_sizes(a)
  word_sizes(b)
  if i > 0 {
    falls(a, b, i - 1, j)
    products_fall(b[j], a[i - 1], a[i])
  } else if j > 0 {
    falls(a, b, i, j - 1)
    products_fall(a[i], b[j - 1], b[j])
  }
}

proof fn level3_is_close(a: Words, b: Words) {
  spec s = steps_of(a, b)
  spec main = product_size(a[0], b[0])
  spec loss = value(s.e02) + value(s.e20) + value(s.e11) + level3_products(a, b) - value(s.products)

  require can_multiply(a, b)

  claim (1 << 212) * (size(loss) - 3 * least()) <= 28 * main
  claim (1 << 159) * (sized(s.products) - 9 * least()) <= 8 * main

  start = (s.e02 + s.e20) + s.e11
  first = a[2].mul_add(b[1], start)
  second = a[1].mul_add(b[2], first)
  third = a[3].mul_add(b[0], second)
  fused_sizes(a[0], b[3], third)
  fused_sizes(a[3], b[0], second)
  fused_sizes(a[1], b[2], first)
  fused_sizes(a[2], b[1], start)
  added_sizes(s.e02 + s.e20, s.e11)
  added_sizes(s.e02, s.e20)
  product_sizes(a[0], b[2])
  product_sizes(a[2], b[0])
  product_sizes(a[1], b[1])
  falls(a, b, 0, 2)
  falls(a, b, 1, 1)
  falls(a, b, 2, 0)
  falls(a, b, 0, 3)
  falls(a, b, 1, 2)
  falls(a, b, 2, 1)
  falls(a, b, 3, 0)
}

proof fn little_is_dropped(a: Words, b: Words) {
  spec main = product_size(a[0], b[0])

  require is_normal_form(a), is_normal_form(b)

  claim (1 << 212) * size(dropped(a, b)) <= 4 * main
  claim 99 * main <= 100 * size(total_units(a) * total_units(b))

  falls(a, b, 1, 3)
  falls(a, b, 2, 2)
  falls(a, b, 3, 1)
  falls(a, b, 2, 3)
  falls(a, b, 3, 2)
  falls(a, b, 3, 3)
  falls(a, b, 0, 1)
  falls(a, b, 1, 0)
  falls(a, b, 0, 2)
  falls(a, b, 1, 1)
  falls(a, b, 2, 0)
  falls(a, b, 0, 3)
  falls(a, b, 1, 2)
  falls(a, b, 2, 1)
  falls(a, b, 3, 0)
  whole_product(a, b)
  first_product_decides(true_product(a[0], b[0]), total_units(a) * total_units(b))
}

// The levels, before they're made into words.
proof fn levels_are_close(a: Words, b: Words) {
  spec s = steps_of(a, b)
  spec level3 = s.products + s.errors
  spec answer = value(s.level0) + value(s.level1) + value(s.level2) + value(level3)

  require can_multiply(a, b), level3.is_finite()

  claim (1 << 212) * (size(answer - total_units(a) * total_units(b)) - 12 * least())
    <= 200 * product_size(a[0], b[0])

  main = product_size(a[0], b[0])
  steps_are_finite(a, b)
  level2_sizes(a, b)
  cross_is_in_order(a, b)
  product_sizes(a[0], b[0])
  tiny_term_loses_little(s.e00, s.cross)
  prove (1 << 106) * 10 * (sized(s.g2) - 9 * least()) <= 32 * main
  seven_sum_sizes(s.p02, s.p20, s.e01, s.e10, s.p11, s.f2, s.g2)
  terms = value(s.p02)
    + value(s.p20)
    + value(s.e01)
    + value(s.e10)
    + value(s.p11)
    + value(s.f2)
    + value(s.g2)
  prove (1 << 212) * (size(terms - value(s.level2) - value(s.errors)) - least()) <= 100 * main
  prove (1 << 159) * (sized(s.errors) - least()) <= 45 * main
  level3_is_close(a, b)
  added_sizes(s.products, s.errors)
  little_is_dropped(a, b)
  whole_product(a, b)
  product_sizes(a[0], b[1])
  product_sizes(a[1], b[0])
  product_sizes(a[0], b[2])
  product_sizes(a[2], b[0])
  product_sizes(a[1], b[1])
  sum_sizes(s.p01, s.p10)
}

// Making the levels into words loses nothing.
proof fn words_keep_levels(a: Words, b: Words) {
  spec (s, words) = (steps_of(a, b), product(a, b))

  require are_numbers(a, b), words[3].is_finite()

  claim can_multiply(a, b) and (s.products + s.errors).is_finite()
  claim value(words[0]) + value(words[1]) + value(words[2]) + value(words[3])
    == value(s.level0) + value(s.level1) + value(s.level2) + value(s.products + s.errors)

  first = ordered_two_sum(s.level0, s.level1)
  second = ordered_two_sum(first.1, s.level2)
  sum_is_exact(second.1, s.products + s.errors)
  levels_are_in_order(a, b)
  ordered_sum_is_exact(s.level0, s.level1)
  pair_is_ordered(s.level0, s.level1, first, s.level2)
  ordered_sum_is_exact(first.1, s.level2)
}

// `answer` is the formula's words once they've been put in normal form.
pub proof fn long_product_is_close(a: Words, b: Words, answer: Int) {
  spec words = product(a, b)

  require is_ieee(), is_normal_form(a), is_normal_form(b), words[3].is_finite()
  require is_within(
    answer,
    value(words[0]) + value(words[1]) + value(words[2]) + value(words[3]),
    211,
  )

  claim is_within_or_underflows(answer, total_units(a) * total_units(b), 204)

  words_keep_levels(a, b)
  levels_are_close(a, b)
  little_is_dropped(a, b)
}
