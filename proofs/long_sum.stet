// The sum in src/quad_words.stet. Its three ordered sums lose nothing, so only level 4 is rounded.

import ../src/error_free { ordered_two_sum, two_sum }
import ../src/quad_words { Words, cancels_little, exact_sum, least_uncanceled, sum }
import ./ieee { compares, has_a_value, is_ieee, limit, multiplies, signs, true_product, value }
import ./lossless { are_ordered, ordered_sum_is_exact }
import ./multiples { size }
import ./normal_form { is_normal_form, is_within, total }
import ./rounding { least }
import ./steps {
  lost, on_grid, pair_is_ordered, rounded_sum, rounded_sum_sizes, rounds_slightly, sized,
  sum_is_ordered, sum_sizes, word_sizes,
}

// The steps of exact_sum that don't depend on an order.
spec data Levels {
  level0: F64,
  e1: F64,
  s1: F64,
  e2: F64,
  level1: F64,
  f2: F64,
  s2: F64,
  e3: F64,
  part2: F64,
  f3: F64,
  level2: F64,
  g3: F64,
  s3: F64,
  e4: F64,
  start3: F64,
  f4: F64,
  part3: F64,
  g4: F64,
  level3: F64,
  h4: F64,
}

spec fn levels(a: Words, b: Words) -> Levels {
  (level0, e1) = two_sum(a[0], b[0])
  (s1, e2) = two_sum(a[1], b[1])
  (level1, f2) = two_sum(s1, e1)
  (s2, e3) = two_sum(a[2], b[2])
  (part2, f3) = two_sum(s2, e2)
  (level2, g3) = two_sum(part2, f2)
  (s3, e4) = two_sum(a[3], b[3])
  (start3, f4) = two_sum(s3, e3)
  (part3, g4) = two_sum(start3, f3)
  (level3, h4) = two_sum(part3, g3)
  Levels {
    level0,
    e1,
    s1,
    e2,
    level1,
    f2,
    s2,
    e3,
    part2,
    f3,
    level2,
    g3,
    s3,
    e4,
    start3,
    f4,
    part3,
    g4,
    level3,
    h4,
  }
}

spec fn can_add(a: Words, b: Words) -> Bool {
  l = levels(a, b)
  is_ieee()
    and is_normal_form(a)
    and is_normal_form(b)
    and l.e4.is_finite()
    and l.f4.is_finite()
    and l.g4.is_finite()
    and l.h4.is_finite()
}

proof fn errors_are_finite(a: Words, b: Words) {
  spec l = levels(a, b)

  require can_add(a, b)

  claim l.g3.is_finite() and l.f3.is_finite() and l.e3.is_finite()
  claim l.f2.is_finite() and l.e2.is_finite() and l.e1.is_finite()

  sum_sizes(l.part3, l.g3)
  sum_sizes(l.start3, l.f3)
  sum_sizes(l.s3, l.e3)
  sum_sizes(l.part2, l.f2)
  sum_sizes(l.s2, l.e2)
  sum_sizes(l.s1, l.e1)
}

// Each level is far below the largest term of the one before.
proof fn levels_fall(a: Words, b: Words) {
  spec l = levels(a, b)
  spec most0 = max(sized(a[0]), sized(b[0]))
  spec most1 = max(max(sized(a[1]), sized(b[1])), sized(l.e1))
  spec most2 = max(max(sized(a[2]), sized(b[2])), max(sized(l.e2), sized(l.f2)))

  require can_add(a, b)

  claim (1 << 45) * sized(l.level1) <= most0
  claim (1 << 45) * sized(l.level2) <= most1
  claim (1 << 45) * sized(l.level3) <= most2
  claim (1 << 206) * (sized(l.e4) + sized(l.f4) + sized(l.g4) + sized(l.h4)) <= most0
  claim l.level0.is_finite()
    and l.level1.is_finite()
    and l.level2.is_finite()
    and l.level3.is_finite()
  claim value(l.level0)
      + value(l.level1)
      + value(l.level2)
      + value(l.level3)
      + value(l.e4)
      + value(l.f4)
      + value(l.g4)
      + value(l.h4)
    == total(a, 0) + total(b, 0)

  errors_are_finite(a, b)
  word_sizes(a)
  word_sizes(b)
  sum_sizes(a[0], b[0])
  sum_sizes(a[1], b[1])
  sum_sizes(l.s1, l.e1)
  sum_sizes(a[2], b[2])
  sum_sizes(l.s2, l.e2)
  sum_sizes(l.part2, l.f2)
  sum_sizes(a[3], b[3])
  sum_sizes(l.s3, l.e3)
  sum_sizes(l.start3, l.f3)
  sum_sizes(l.part3, l.g3)
}

proof fn level2_is_in_order(a: Words, b: Words) {
  spec l = levels(a, b)

  require can_add(a, b)

  claim are_ordered(l.level0, l.level2) and are_ordered(l.level1, l.level2)

  errors_are_finite(a, b)
  levels_fall(a, b)
  word_sizes(a)
  word_sizes(b)
  sum_sizes(a[0], b[0])
  sum_sizes(a[1], b[1])
  sum_sizes(l.s1, l.e1)
  on_grid(a[0], b[0], l.level2)
  on_grid(a[1], b[1], l.level2)
  on_grid(l.s1, l.e1, l.level2)
}

proof fn level3_is_in_order(a: Words, b: Words) {
  spec l = levels(a, b)

  require can_add(a, b)

  claim are_ordered(l.level0, l.level3) and are_ordered(l.level1, l.level3)
  claim are_ordered(l.level2, l.level3)

  errors_are_finite(a, b)
  levels_fall(a, b)
  word_sizes(a)
  word_sizes(b)
  sum_sizes(a[0], b[0])
  sum_sizes(a[1], b[1])
  sum_sizes(l.s1, l.e1)
  sum_sizes(a[2], b[2])
  sum_sizes(l.s2, l.e2)
  sum_sizes(l.part2, l.f2)
  on_grid(a[0], b[0], l.level3)
  on_grid(a[1], b[1], l.level3)
  on_grid(l.s1, l.e1, l.level3)
  on_grid(a[2], b[2], l.level3)
  on_grid(l.s2, l.e2, l.level3)
  on_grid(l.part2, l.f2, l.level3)
}

// The eight terms add up to exactly the true sum, and the last four are tiny.
pub proof fn exact_sum_loses_nothing(a: Words, b: Words) {
  spec t = exact_sum(a, b)

  require is_ieee(), is_normal_form(a), is_normal_form(b)
  require t[3].is_finite(), t[4].is_finite(), t[5].is_finite(), t[6].is_finite(), t[7].is_finite()

  claim value(t[0])
      + value(t[1])
      + value(t[2])
      + value(t[3])
      + value(t[4])
      + value(t[5])
      + value(t[6])
      + value(t[7])
    == total(a, 0) + total(b, 0)
  claim (1 << 206) * (sized(t[4]) + sized(t[5]) + sized(t[6]) + sized(t[7]))
    <= max(sized(a[0]), sized(b[0]))

  l = levels(a, b)
  first = ordered_two_sum(l.level0, l.level1)
  second = ordered_two_sum(first.1, l.level2)
  prove second.1.is_finite() and first.1.is_finite()
  levels_fall(a, b)
  sum_is_ordered(a[0], b[0], l.level1)
  ordered_sum_is_exact(l.level0, l.level1)
  level2_is_in_order(a, b)
  pair_is_ordered(l.level0, l.level1, first, l.level2)
  ordered_sum_is_exact(first.1, l.level2)
  level3_is_in_order(a, b)
  pair_is_ordered(l.level0, l.level1, first, l.level3)
  pair_is_ordered(first.1, l.level2, second, l.level3)
  ordered_sum_is_exact(second.1, l.level3)
}

// Whether the words are NaN, or else in normal form and within 2^-211 of the true sum.
pub spec fn is_sum(words: Words, exact: Int) -> Bool {
  words[0].is_nan() or (is_normal_form(words) and is_within(total(words, 0), exact, 211))
}

// The last word is far below the whole.
pub proof fn last_word_is_small(words: Words) {
  require is_normal_form(words)
  claim (1 << 159) * 99 * sized(words[3]) <= 100 * size(total(words, 0))
  claim (1 << 159) * sized(words[3]) < limit()

  word_sizes(words)
  has_a_value(words[0])
}

proof fn little_cancels(a: Words, b: Words) {
  require is_ieee(), is_normal_form(a), is_normal_form(b), cancels_little(a[0], b[0])
  require (a[0] + b[0]).is_finite()
  claim max(sized(a[0]), sized(b[0])) <= (1 << 42) * (size(total(a, 0) + total(b, 0)) + least())

  (first, floor) = (a[0] + b[0], least_uncanceled * a[0].abs())
  signs(a[0])
  signs(first)
  prove (1 << 40) * true_product(least_uncanceled, a[0].abs()) == sized(a[0])
  multiplies(least_uncanceled, a[0].abs())
  rounds_slightly(true_product(least_uncanceled, a[0].abs()))
  has_a_value(a[0])
  prove (1 << 41) * value(floor) + (1 << 41) * least() >= sized(a[0])
  compares(first.abs(), floor)
  prove value(floor) <= sized(first) by { unfold sized(first) }
  rounded_sum(a[0], b[0])
  rest_is_small(a)
  rest_is_small(b)
}

proof fn rest_is_small(words: Words) {
  require is_normal_form(words)
  claim (1 << 52) * size(total(words, 0) - value(words[0])) <= sized(words[0])

  word_sizes(words)
}

proof fn first_word_is_finite(a: Words, b: Words) {
  require sum(a, b)[0].is_finite()
  claim (a[0] + b[0]).is_finite()
}

// Level 4's roundings are under 2^-258 of the larger operand, and that's under 2^42 of the sum.
pub proof fn quick_sum_is_close(a: Words, b: Words) {
  spec words = sum(a, b)

  require is_ieee(), is_normal_form(a), is_normal_form(b), cancels_little(a[0], b[0])
  require is_normal_form(words)

  claim is_sum(words, total(a, 0) + total(b, 0))

  [_, _, _, rest, e4, f4, g4, h4] = exact_sum(a, b)
  level4 = ((e4 + f4) + g4) + h4
  exact = total(a, 0) + total(b, 0)
  rounded_sum_sizes(rest, level4)
  rounded_sum_sizes((e4 + f4) + g4, h4)
  rounded_sum_sizes(e4 + f4, g4)
  rounded_sum_sizes(e4, f4)
  exact_sum_loses_nothing(a, b)
  first_word_is_finite(a, b)
  little_cancels(a, b)
  last_word_is_small(words)
  prove total(words, 0)
    == exact - lost(e4, f4) - lost(e4 + f4, g4) - lost((e4 + f4) + g4, h4) - lost(rest, level4)

  // Nearly all of the error is from rounding the last word.
  prove (1 << 212) * 99 * size(lost(rest, level4)) <= 100 * size(total(words, 0))
  losses_are_small(
    exact,
    lost(e4, f4),
    lost(e4 + f4, g4),
    lost((e4 + f4) + g4, h4),
    lost(rest, level4),
  )
}

proof fn losses_are_small(exact: Int, first: Int, second: Int, third: Int, last: Int) {
  spec answer = exact - first - second - third - last

  require (1 << 215) * max(size(first), max(size(second), size(third))) <= size(exact)
  require (1 << 212) * 99 * size(last) <= 100 * size(answer)

  claim is_within(answer, exact, 211)
}
