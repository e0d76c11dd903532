// What's known after a product in a formula, even one that underflows.

import ../src/error_free { two_product }
import ./ieee { fuses, has_a_value, is_ieee, multiplies, signs, true_product, units, value }
import ./lossless { are_ordered, in_places, product_of_sizes, unit_place }
import ./multiples {
  divides, divides_product, divides_sum, finer, is_power, powers_double, product_of_powers, size,
}
import ./normal_form { total }
import ./rounding {
  fits, keeps_multiples, last_place, least, rounded, rounds_by_half_a_place, stays, whole_leasts,
}
import ./steps { lost, rounded_sum_sizes, rounds_slightly, sized }

// Like `sized`, for any number.
pub spec fn magnitude(n: Int) -> Int {
  opaque

  claim -result <= n <= result

  size(n)
}

pub spec fn product_size(x: F64, y: F64) -> Int { magnitude(true_product(x, y)) }

// The bound in README.md: 2^-bits of the true answer, and another 2^-1070 for underflow.
pub spec fn is_within_or_underflows(answer: Int, exact: Int, bits: Size) -> Bool {
  (1 << bits) * (size(answer - exact) - 16 * least()) <= size(exact)
}

// A number, as a count of 2^-1074. So the product of two is a count of 2^-2148, as a value is.
pub spec fn total_units(words: [F64]) -> Int { total(words, 0) / least() }

pub proof fn products_fall(x: F64, large: F64, small: F64) {
  require (1 << 53) * sized(small) <= sized(large)
  claim (1 << 53) * product_size(x, small) <= product_size(x, large)
  claim (1 << 53) * product_size(small, x) <= product_size(large, x)

  scaled_sizes(units(x), units(large), units(small))
}

proof fn scaled_sizes(x: Int, large: Int, small: Int) {
  require (1 << 53) * size(small) <= size(large)
  claim (1 << 53) * magnitude(x * small) <= magnitude(x * large)
}

// The product of the last places. A product and its error are whole numbers of it, or else of the
// smallest double.
pub spec fn grid(x: F64, y: F64) -> Int { unit_place(x) * unit_place(y) }

pub proof fn product_is_on_grid(x: F64, y: F64) {
  require x.is_finite(), y.is_finite()
  claim is_power(grid(x, y)) and divides(grid(x, y), true_product(x, y))
  claim size(true_product(x, y)) < (1 << 106) * grid(x, y)

  in_places(x)
  in_places(y)
  product_of_powers(unit_place(x), unit_place(y))
  divides_product(unit_place(x), units(x), unit_place(y), units(y))
  product_of_sizes(
    units(x),
    ((1 << 53) - 1) * unit_place(x),
    units(y),
    ((1 << 53) - 1) * unit_place(y),
  )
}

proof fn product_error(x: F64, y: F64) {
  require is_ieee(), two_product(x, y).1.is_finite()

  spec error = value(two_product(x, y).1)
  claim x.is_finite() and y.is_finite() and (x * y).is_finite()
  claim value(x * y) == rounded(true_product(x, y))
  claim 2 * size(true_product(x, y) - value(x * y) - error) <= least()
  claim is_power(max(grid(x, y), least())) and divides(max(grid(x, y), least()), error)

  (exact, step) = (true_product(x, y), grid(x, y))
  fuses(x, y, -(x * y))
  multiplies(x, y)
  signs(x * y)
  product_is_on_grid(x, y)
  has_a_value(two_product(x, y).1)
  whole_leasts(error)
  rounds_by_half_a_place(exact)
  rest = exact - rounded(exact)
  if step >= least() {
    keeps_multiples(step, exact)
    divides_sum(step, exact, rounded(exact))
    fits(step, rest)
    stays(rest)
  } else {
    powers_double(step, least())
    powers_double(last_place(rest), least())
    rounds_by_half_a_place(rest)
  }
}

pub proof fn product_sizes(x: F64, y: F64) {
  require is_ieee(), two_product(x, y).1.is_finite()

  spec (product, error) = (x * y, two_product(x, y).1)
  claim x.is_finite() and y.is_finite() and product.is_finite()
  claim -least() <= 2 * (true_product(x, y) - value(product) - value(error)) <= least()
  claim (1 << 53) * sized(error) <= product_size(x, y) + (1 << 53) * least()
  claim sized(product) <= product_size(x, y) + sized(error) + least()
  claim product_size(x, y) <= sized(product) + sized(error) + least()

  product_error(x, y)
  rounds_slightly(true_product(x, y))
}

// What rounding `x.mul_add(y, z)` leaves out.
pub spec fn fused_loss(x: F64, y: F64, z: F64) -> Int {
  true_product(x, y) + value(z) - value(x.mul_add(y, z))
}

pub proof fn fused_sizes(x: F64, y: F64, z: F64) {
  require is_ieee(), x.mul_add(y, z).is_finite()

  spec loss = magnitude(fused_loss(x, y, z))
  claim z.is_finite()
  claim (1 << 53) * loss <= product_size(x, y) + sized(z) + (1 << 52) * least()
  claim sized(x.mul_add(y, z)) <= product_size(x, y) + sized(z) + loss

  fuses(x, y, z)
}

pub proof fn added_sizes(x: F64, y: F64) {
  require is_ieee(), (x + y).is_finite()

  spec loss = magnitude(lost(x, y))
  claim x.is_finite() and y.is_finite()
  claim (1 << 53) * loss <= sized(x + y) <= sized(x) + sized(y) + loss

  rounded_sum_sizes(x, y)
}

// Below 2^-1021, a sum can't round, so any order will do.
pub proof fn tiny_is_in_order(x: F64, next: F64) {
  require x.is_finite()
  claim sized(next) >= (1 << 53) * least() or are_ordered(x, next)
}

pub proof fn error_is_in_order(x: F64, y: F64, next: F64) {
  require is_ieee(), two_product(x, y).1.is_finite()
  claim sized(next) >= (1 << 53) * max(grid(x, y), least())
    or are_ordered(two_product(x, y).1, next)

  step = max(grid(x, y), least())
  product_error(x, y)
  powers_double(last_place(value(next)), step)
  if sized(next) < (1 << 53) * step {
    finer(last_place(value(next)), step, value(two_product(x, y).1))
  }
}

pub proof fn multiplied_sizes(x: F64, y: F64) {
  require is_ieee(), (x * y).is_finite()

  spec loss = magnitude(true_product(x, y) - value(x * y))
  claim (1 << 53) * loss <= product_size(x, y) + (1 << 52) * least()
  claim sized(x * y) <= product_size(x, y) + loss

  multiplies(x, y)
}

// The first words' product is nearly all of the true one.
pub proof fn first_product_decides(first: Int, exact: Int) {
  require -magnitude(first) <= (1 << 50) * (exact - first) <= magnitude(first)
  claim 99 * magnitude(first) <= 100 * size(exact)
}
