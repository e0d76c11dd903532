// Arithmetic on four words, with no branches, so that vector code can use it too. An answer only
// counts if it's in normal form, as nearly all are. In the comments, u is 2^-53.
//
// Each operation sorts its terms into levels, where level k is about u^k of the answer. A level is
// added up without loss, by passing its rounding errors down to the next, and only the last level
// is rounded. One pass then fills each word from the levels below it.
//
// ordered_two_sum(x, y) is exact whenever x is a multiple of y's last place, even if x is smaller.
// Each use of it here rests on that, and on the operands being in normal form.

import ./error_free {
  Order, ordered_two_sum, quotient_and_remainder, root_and_remainder, root_divisor, two_product,
  two_sum, two_sum_in,
}

pub type Words = [F64; 4]

// Rounding level 4 costs under 2^9 u⁵ of the larger operand. That's u⁴/16 of a sum that keeps this
// much of it.
pub const least_uncanceled = 1.0.ldexp(-40)

// Whether `sum` is accurate for numbers with these first words.
pub inline fn cancels_little(a0: F64, b0: F64) -> Bool {
  (a0 + b0).abs() >= least_uncanceled * a0.abs()
}

pub inline fn sum(a: Words, b: Words, order: Order = :either) -> Words {
  [w0, w1, w2, rest, e4, f4, g4, h4] = exact_sum(a, b, order)
  [w0, w1, w2, rest + (((e4 + f4) + g4) + h4)]
}

// Three words, what they leave of level 3, and the four terms of level 4.
pub inline fn exact_sum(a: Words, b: Words, order: Order = :either) -> [F64; 8] {
  (level0, e1) = two_sum_in(order, a[0], b[0])
  (s1, e2) = two_sum(a[1], b[1])
  (level1, f2) = two_sum(s1, e1)

  // However much a level cancels, it's a multiple of about the last place of its largest term. The
  // next level is a few of those places at most, so its own last place is far finer.
  (w0, rest1) = ordered_two_sum(level0, level1)

  (s2, e3) = two_sum(a[2], b[2])
  (level2, f3, g3) = three_sum(s2, e2, f2)
  (w1, rest2) = ordered_two_sum(rest1, level2)

  (s3, e4) = two_sum(a[3], b[3])
  (part3, f4, g4) = three_sum(s3, e3, f3)
  (level3, h4) = two_sum(part3, g3)
  (w2, rest3) = ordered_two_sum(rest2, level3)
  [w0, w1, w2, rest3, e4, f4, g4, h4]
}

// Level 3 is at most 34u³. Its roundings, and level 4, which is left out, come to about 130u⁴.
pub inline fn product(a: Words, b: Words) -> Words {
  claim if a[0].is_nan() or b[0].is_nan() { result[0].is_nan() }

  (level0, e00) = two_product(a[0], b[0])
  (p01, e01) = two_product(a[0], b[1])
  (p10, e10) = two_product(a[1], b[0])
  (cross, f2) = two_sum(p01, p10)

  // e00 is a multiple of the product of the first words' last places, and `cross` is under 2^53 of
  // those. At the edge of underflow it can just reach that, which the bound's proof allows for.
  (level1, g2) = ordered_two_sum(e00, cross)
  (w0, rest1) = ordered_two_sum(level0, level1)

  (p02, e02) = two_product(a[0], b[2])
  (p20, e20) = two_product(a[2], b[0])
  (p11, e11) = two_product(a[1], b[1])
  (level2, errors) = seven_sum([p02, p20, e01, e10, p11, f2, g2])
  (w1, rest2) = ordered_two_sum(rest1, level2)

  // Level 2 can cancel down to its smallest term, so this sum has no order.
  products = a[0].mul_add(
    b[3],
    a[3].mul_add(b[0], a[1].mul_add(b[2], a[2].mul_add(b[1], (e02 + e20) + e11))),
  )
  (w2, w3) = two_sum(rest2, products + errors)
  [w0, w1, w2, w3]
}

// Long division. Level k is what's left of a there, and dividing it by b0 gives the next digit.
// It loses accuracy if `a` needs lifting.
pub inline fn quotient(a: Words, b: Words) -> Words {
  claim if a[0].is_nan() or b[0].is_nan() or b[0] == 0.0 { not result[0].is_finite() }

  [a0, a1, a2, a3] = a
  [b0, b1, b2, b3] = b
  (q0, r1) = quotient_and_remainder(a0, b0)

  (p01, e01) = two_product(-q0, b1)
  (level1, f2, g2) = three_sum(a1, r1, p01)
  (q1, r2) = quotient_and_remainder(level1, b0)

  (p02, e02) = two_product(-q0, b2)
  (p11, e11) = two_product(-q1, b1)
  (level2, errors) = seven_sum([a2, e01, p02, f2, g2, p11, r2])
  (q2, r3) = quotient_and_remainder(level2, b0)

  products = (-q2).mul_add(b1, (-q1).mul_add(b2, (-q0).mul_add(b3, (a3 + e02) + e11)))
  settled(q0, q1, q2, ((products + r3) + errors) / b0)
}

// The same as long division, with the root so far as the divisor.
pub inline fn root(a: Words) -> Words {
  claim if a[0].is_nan() or a[0] < 0.0 { result[0].is_nan() }

  [a0, a1, a2, a3] = a
  (q0, r1) = root_and_remainder(a0)
  divisor = root_divisor(q0)

  (level1, f2) = two_sum(a1, r1)
  (q1, r2) = quotient_and_remainder(level1, divisor)

  (p11, e11) = two_product(-q1, q1)
  (part2, f3, g3) = three_sum(a2, p11, f2)
  (level2, h3) = two_sum(part2, r2)
  (q2, r3) = quotient_and_remainder(level2, divisor)

  level3 = (-2.0 * q1).mul_add(q2, (((a3 + e11) + f3) + g3) + (h3 + r3))
  settled(q0, q1, q2, level3 / divisor)
}

// The rounded sum, and the two errors that make it exact.
inline fn three_sum(a: F64, b: F64, c: F64) -> (F64, F64, F64) {
  (partial, first_error) = two_sum(a, b)
  (total, second_error) = two_sum(partial, c)
  (total, first_error, second_error)
}

// The rounded sum, and the rounded sum of its errors. The terms go in pairs, so that few sums wait
// for another. The error bounds count on the larger terms coming last.
pub inline fn seven_sum(terms: [F64; 7]) -> (F64, F64) {
  (first, e1) = two_sum(terms[0], terms[1])
  (second, e2) = two_sum(terms[2], terms[3])
  (left, e3) = two_sum(first, second)
  (right, e4, e5) = three_sum(terms[4], terms[5], terms[6])
  (total, e6) = two_sum(left, right)
  (total, (((e1 + e2) + e3) + (e4 + e5)) + e6)
}

// Fills each word from the levels below it. The sum is exactly what it was.
inline fn settled(level0: F64, level1: F64, level2: F64, level3: F64) -> [F64; 4] {
  (w0, rest1) = ordered_two_sum(level0, level1)
  (w1, rest2) = two_sum(rest1, level2)
  (w2, w3) = two_sum(rest2, level3)
  [w0, w1, w2, w3]
}
