// Quad-double arithmetic in its plainest form. The package has to give the same words.

import ../../src/error_free {
  lift_factor, quotient_and_remainder, root_and_remainder, least_unlifted, two_product, two_sum,
}
import ../../src/expansion

pub type Words = [F64; 4]

pub fn neg(a: Words) -> Words { [-a[0], -a[1], -a[2], -a[3]] }

pub fn mul(a: Words, b: Words) -> Words {
  [a0, a1, a2, a3] = a
  [b0, b1, b2, b3] = b
  (level0, e00) = two_product(a0, b0)

  (p01, e01) = two_product(a0, b1)
  (p10, e10) = two_product(a1, b0)
  (level1, f2, g2) = three_sum(p01, p10, e00)

  (p02, e02) = two_product(a0, b2)
  (p20, e20) = two_product(a2, b0)
  (p11, e11) = two_product(a1, b1)
  (level2, errors) = seven_sum([p02, p20, e01, e10, p11, f2, g2])

  products = a0.mul_add(b3, a3.mul_add(b0, a1.mul_add(b2, a2.mul_add(b1, (e02 + e20) + e11))))
  normalized(settled(level0, level1, level2, products + errors))
}

pub fn div(a: Words, b: Words) -> Words {
  if a[0].abs() < least_unlifted {
    return times(quotient(times(a, lift_factor), b), 1.0 / lift_factor)
  }

  quotient(a, b)
}

pub fn sqrt(a: Words) -> Words {
  if a[0] == 0.0 { return a }
  if a[0] < least_unlifted {
    return times(root(times(a, lift_factor)), 1.0 / lift_factor.sqrt())
  }

  root(a)
}

pub fn normalized(words: Words) -> Words {
  if expansion.is_normal(words) { words } else { expansion.round_sum<4, 4>(words) }
}

const least_uncanceled = 1.0.ldexp(-40)

pub fn add(a: Words, b: Words) -> Words {
  (s0, e1) = two_sum(a[0], b[0])
  (s1, e2) = two_sum(a[1], b[1])
  (s2, e3) = two_sum(a[2], b[2])
  (s3, e4) = two_sum(a[3], b[3])

  if s0.abs() >= least_uncanceled * a[0].abs() {
    (level1, f2) = two_sum(s1, e1)
    (level2, f3, g3) = three_sum(s2, e2, f2)
    (part3, f4, g4) = three_sum(s3, e3, f3)
    (level3, h4) = two_sum(part3, g3)
    level4 = ((e4 + f4) + g4) + h4

    [w0, w1, w2, rest] = settled(s0, level1, level2, level3)
    w3 = rest + level4
    if expansion.is_normal([w0, w1, w2, w3]) { return [w0, w1, w2, w3] }
  }

  expansion.round_sum<4, 8>([s0, s1, e1, s2, e2, s3, e3, e4])
}

// Long division. Level k is what's left of a there, and dividing it by b0 gives the next digit.
fn quotient(a: Words, b: Words) -> Words {
  [a0, a1, a2, a3] = a
  [b0, b1, b2, b3] = b
  (q0, r1) = quotient_and_remainder(a0, b0)

  (p01, e01) = two_product(-q0, b1)
  (level1, f2, g2) = three_sum(a1, r1, p01)
  (q1, r2) = quotient_and_remainder(level1, b0)

  (p02, e02) = two_product(-q0, b2)
  (p11, e11) = two_product(-q1, b1)
  (level2, errors) = seven_sum([a2, e01, p02, f2, g2, p11, r2])
  (q2, r3) = quotient_and_remainder(level2, b0)

  products = (-q2).mul_add(b1, (-q1).mul_add(b2, (-q0).mul_add(b3, (a3 + e02) + e11)))
  normalized(settled(q0, q1, q2, ((products + r3) + errors) / b0))
}

// The same as long division, with the root so far as the divisor.
fn root(a: Words) -> Words {
  [a0, a1, a2, a3] = a
  (q0, r1) = root_and_remainder(a0)
  divisor = 2.0 * q0

  (level1, f2) = two_sum(a1, r1)
  (q1, r2) = quotient_and_remainder(level1, divisor)

  (p11, e11) = two_product(-q1, q1)
  (part2, f3, g3) = three_sum(a2, p11, f2)
  (level2, h3) = two_sum(part2, r2)
  (q2, r3) = quotient_and_remainder(level2, divisor)

  level3 = (-2.0 * q1).mul_add(q2, (((a3 + e11) + f3) + g3) + (h3 + r3))
  normalized(settled(q0, q1, q2, level3 / divisor))
}

fn times(a: Words, power_of_two: F64) -> Words {
  var words = a
  for edit word in words { word *= power_of_two }
  normalized(words)
}

// The rounded sum, and the two errors that make it exact.
fn three_sum(a: F64, b: F64, c: F64) -> (F64, F64, F64) {
  (partial, first_error) = two_sum(a, b)
  (total, second_error) = two_sum(partial, c)
  (total, first_error, second_error)
}

// The rounded sum, and the rounded sum of its errors. The terms go in pairs, so that few sums wait
// for another. The error bounds count on the larger terms coming last.
fn seven_sum(terms: [F64; 7]) -> (F64, F64) {
  (first, e1) = two_sum(terms[0], terms[1])
  (second, e2) = two_sum(terms[2], terms[3])
  (left, e3) = two_sum(first, second)
  (right, e4, e5) = three_sum(terms[4], terms[5], terms[6])
  (total, e6) = two_sum(left, right)
  (total, (((e1 + e2) + e3) + (e4 + e5)) + e6)
}

// Fills each word from the levels below it. The sum is exactly what it was.
fn settled(level0: F64, level1: F64, level2: F64, level3: F64) -> [F64; 4] {
  (w0, rest1) = two_sum(level0, level1)
  (w1, rest2) = two_sum(rest1, level2)
  (w2, w3) = two_sum(rest2, level3)
  [w0, w1, w2, w3]
}
