// Whole numbers of any size, their multiples, and the powers of two.

pub spec fn size(n: Int) -> Int {
  if n < 0 { -n } else { n }
}

pub spec fn divides(step: Int, n: Int) -> Bool {
  opaque

  step > 0 and n % step == 0
}

pub spec fn is_power(n: Int) -> Bool {
  opaque

  claim if result { n >= 1 }

  n == 1 or (n > 1 and n % 2 == 0 and is_power(n / 2))
}

pub proof fn multiple(step: Int, count: Int) {
  require step > 0
  claim divides(step, count * step)
}

pub proof fn whole_count(step: Int, n: Int) {
  require divides(step, n)
  claim step > 0 and n == n / step * step
}

pub proof fn divides_itself(step: Int) {
  require step > 0
  claim divides(step, step) and divides(step, -step) and divides(step, 0)
}

pub proof fn divides_sum(step: Int, a: Int, b: Int) {
  require divides(step, a), divides(step, b)
  claim divides(step, a + b) and divides(step, a - b)
}

pub proof fn divides_negative(step: Int, n: Int) { claim divides(step, -n) == divides(step, n) }

pub proof fn divides_product(p: Int, a: Int, q: Int, b: Int) {
  require divides(p, a), divides(q, b)
  claim divides(p * q, a * b)
}

pub proof fn divides_through(fine: Int, coarse: Int, n: Int) {
  require divides(fine, coarse), divides(coarse, n)
  claim divides(fine, n)
}

// Two multiples are equal, or at least a step apart.
pub proof fn apart(step: Int, a: Int, b: Int) {
  require divides(step, a), divides(step, b)
  claim a == b or size(a - b) >= step
}

pub proof fn twice_a_power(p: Int) {
  require is_power(p)
  claim is_power(2 * p)
}

pub proof fn shifted_power(n: Int) {
  require n >= 0
  claim is_power(1 << n)

  if n > 0 { shifted_power(n - 1) }
}

pub proof fn product_of_powers(p: Int, q: Int) {
  require is_power(p), is_power(q)
  decreases p
  claim is_power(p * q)

  if p > 1 { product_of_powers(p / 2, q) }
}

pub proof fn quotient_of_powers(p: Int, q: Int) {
  require is_power(p), is_power(q), q <= p
  decreases q
  claim is_power(p / q)

  if q > 1 { quotient_of_powers(p / 2, q / 2) }
}

pub proof fn powers_double(p: Int, q: Int) {
  require is_power(p), is_power(q)
  decreases p
  claim p == q or 2 * p <= q or 2 * q <= p

  if p > 1 and q > 1 { powers_double(p / 2, q / 2) }
}

// A multiple of a power of two is a multiple of each smaller one.
pub proof fn finer(fine: Int, coarse: Int, n: Int) {
  require is_power(fine), is_power(coarse), fine <= coarse, divides(coarse, n)
  decreases coarse
  claim divides(fine, n)

  if fine < coarse {
    powers_double(fine, coarse)
    finer(fine, coarse / 2, n)
  }
}
