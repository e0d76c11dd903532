// The rules that are proved of the package, under these headings:
//
//   1. The basic sum and product
//   2. Words
//   3. Error bounds
//   4. Angles
//   5. Comparing
//   6. Choices: smaller, larger, limit and sign
//   7. Batches
//   8. Panics
//   9. Allocation
//
// Their reasons are in proofs/. The rules about when an operation gives NaN, and about the power
// one half, are claims on the operations themselves, in src/double_double.stet and
// src/quad_double.stet.
//
// "Short" means double-double, and "long" quad-double. `is_ieee()` says that the processor rounds
// as IEEE 754 requires, `value` is a double's exact value, and `total` is that of a number's words.

import ./multidouble { Batch, Batched, DoubleDouble, QuadDouble, Real, two_product, two_sum }
import ./src/double_words
import ./proofs/comparing { four_words_compare, two_words_compare, word_has_sign }
import ./proofs/form_tests { either_sign_is_normal, either_test_is_sound, short_test_is_right }
import ./proofs/ieee { compares, is_ieee, signs, true_product, units, value }
import ./proofs/long_product { long_product_is_close }
import ./proofs/long_rounding { adds_up }
import ./proofs/lossless { product_is_exact, sorted_sum_is_exact, splits }
import ./proofs/normal_form {
  descend_without_overlap, is_normal_form, is_within, negated_words, normal_words_descend, total,
  two_words,
}
import ./proofs/products { is_within_or_underflows, total_units }
import ./proofs/short_product { short_product_is_close }
import ./proofs/short_words { short_difference_is_close, short_sum_is_close }

// ---- 1. The basic sum and product ----

// Unless it overflows, a sum and its error add up to exactly the true sum.
pub proof fn two_sum_loses_nothing(a: F64, b: F64) {
  require is_ieee(), (a + b).is_finite()
  claim splits(two_sum(a, b), value(a) + value(b))

  if a.abs() >= b.abs() { sorted_sum_is_exact(a, b) } else { sorted_sum_is_exact(b, a) }
}

const least_exact_product = 1.0.ldexp(-968)

// Unless it overflows or is below 2^-968, a product and its error add up to exactly the true
// product.
pub proof fn two_product_loses_nothing(a: F64, b: F64) {
  require is_ieee(), (a * b).is_finite()
  require (a * b).abs() >= least_exact_product or a == 0.0 or b == 0.0
  claim splits(two_product(a, b), true_product(a, b))

  signs(a * b)
  compares((a * b).abs(), least_exact_product)
  prove value(least_exact_product) == 1 << (2148 - 968) by { unfold units(least_exact_product) }

  product_is_exact(a, b)
}

// ---- 2. Words ----

// Unless a number is NaN, each of its words is the double that's nearest to what the earlier ones
// leave. So they descend in size, and don't overlap.
pub proof fn short_words_never_overlap(x: DoubleDouble) {
  require is_ieee(), not x.is_nan()
  claim is_normal_form(x.words) and descend_without_overlap(x.words)

  short_test_is_right(x.words)
  normal_words_descend(x.words)
}

pub proof fn long_words_never_overlap(x: QuadDouble) {
  require is_ieee(), not x.is_nan()
  claim is_normal_form(x.words) and descend_without_overlap(x.words)

  either_test_is_sound(x.words)
  normal_words_descend(x.words)
}

// ---- 3. Error bounds ----

// A sum or a difference that isn't NaN is within its bound, however much cancels.
pub proof fn short_sums_are_within_bound(a: DoubleDouble, b: DoubleDouble) {
  require is_ieee()

  spec (x, y) = (total(a.words, 0), total(b.words, 0))
  claim a.add(b).is_nan() or is_within(total(a.add(b).words, 0), x + y, 104)
  claim a.sub(b).is_nan() or is_within(total(a.sub(b).words, 0), x - y, 104)

  short_sum_is_close(a.words, b.words)
  two_words(a.add(b).words)
  short_difference_is_close(a.words, b.words)
  two_words(a.sub(b).words)
}

pub proof fn long_sums_are_within_bound(a: QuadDouble, b: QuadDouble) {
  require is_ieee(), not a.is_nan(), not b.is_nan()

  spec (x, y) = (total(a.words, 0), total(b.words, 0))
  claim a.add(b).is_nan() or is_within(total(a.add(b).words, 0), x + y, 211)
  claim a.sub(b).is_nan() or is_within(total(a.sub(b).words, 0), x - y, 211)

  either_test_is_sound(a.words)
  negated_words(b.words)
  unfold adds_up(a.add(b).words, a.words, b.words)
}

// A product that isn't NaN is within its bound, where underflow may add 2^-1070 to the error.
pub proof fn short_product_is_within_bound(a: DoubleDouble, b: DoubleDouble) {
  require is_ieee()

  spec exact = total_units(a.words) * total_units(b.words)
  claim a.mul(b).is_nan() or is_within_or_underflows(total(a.mul(b).words, 0), exact, 103)

  short_product_is_close(a.words, b.words)
  prove a.mul(b).is_nan() or double_words.product(a.words, b.words)[0].is_finite()
}

pub proof fn long_product_is_within_bound(a: QuadDouble, b: QuadDouble) {
  require is_ieee(), not a.is_nan(), not b.is_nan()

  spec exact = total_units(a.words) * total_units(b.words)
  claim a.mul(b).is_nan() or is_within_or_underflows(total(a.mul(b).words, 0), exact, 204)

  either_test_is_sound(a.words)
  either_test_is_sound(b.words)
  if not a.mul(b).is_nan() {
    long_product_is_close(a.words, b.words, total(a.mul(b).words, 0))
  }
}

// ---- 4. Angles ----

// The angles from -pi to pi, as a precision holds pi.
spec fn is_within_pi<T: Real>(angle: T) -> Bool { T.pi.neg() <= angle and angle <= T.pi }

// An angle that comes from a point or from wrapping is never beyond pi. Wrapping leaves any such
// angle as it is, so doing it again changes nothing.
pub proof fn short_angles_stay_within_pi(x: DoubleDouble, y: DoubleDouble) {
  require is_ieee()
  claim if y.atan2(x) returns angle { angle.is_nan() or is_within_pi(angle) }
  claim if x.wrap_angle() returns angle { angle.is_nan() or is_within_pi(angle) }
  claim if x.wrap_angle() returns angle {
    identical(angle, x) or not (x.is_nan() or is_within_pi(x))
  }
}

pub proof fn long_angles_stay_within_pi(x: QuadDouble, y: QuadDouble) {
  require is_ieee()
  claim if y.atan2(x) returns angle { angle.is_nan() or is_within_pi(angle) }
  claim if x.wrap_angle() returns angle { angle.is_nan() or is_within_pi(angle) }
  claim if x.wrap_angle() returns angle {
    identical(angle, x) or not (x.is_nan() or is_within_pi(x))
  }
}

pub proof fn a_wrapped_double_stays_within_pi(x: F64) {
  claim x.wrap_angle().is_nan() or is_within_pi(x.wrap_angle())
  claim x.wrap_angle().is_nan() or identical(x.wrap_angle().wrap_angle(), x.wrap_angle())
}

// ---- 5. Comparing ----

// Every word counts when two numbers are compared.
pub proof fn short_order_is_exact(a: DoubleDouble, b: DoubleDouble) {
  require is_ieee(), not a.is_nan(), not b.is_nan()

  spec (x, y) = (total(a.words, 0), total(b.words, 0))
  claim (a < b) == (x < y) and (a > b) == (x > y)

  short_words_never_overlap(a)
  short_words_never_overlap(b)  // Both have to be in normal form.
  two_words_compare(a.words, b.words)
  two_words_compare(b.words, a.words)  // This is for `>`.
}

pub proof fn long_order_is_exact(a: QuadDouble, b: QuadDouble) {
  require is_ieee(), not a.is_nan(), not b.is_nan()

  spec (x, y) = (total(a.words, 0), total(b.words, 0))
  claim (a < b) == (x < y) and (a > b) == (x > y)

  long_words_never_overlap(a)
  long_words_never_overlap(b)  // Both have to be in normal form.
  four_words_compare(a.words, b.words)
  four_words_compare(b.words, a.words)  // This is for `>`.
}

// ---- 6. Choices: smaller, larger, limit and sign ----

// The smaller, the larger and the limited number are each one of those that were given.
pub proof fn each_choice_is_a_given_number<T: Real>(x: T, a: T, b: T) {
  claim identical(a.smaller(b), a) or identical(a.smaller(b), b)
  claim identical(a.larger(b), a) or identical(a.larger(b), b)
  claim identical(x.limit(a, b), x) or identical(x.limit(a, b), a) or identical(x.limit(a, b), b)
}

spec fn is_nan<T: Real>(x: T) -> Bool { x.to_float().is_nan() }

// They and the sign give NaN just when they're given one, so an overflow can't be lost in them.
pub proof fn choices_keep_nan<T: Real>(x: T, a: T, b: T) {
  claim is_nan(a.smaller(b)) == (is_nan(a) or is_nan(b))
  claim is_nan(a.larger(b)) == (is_nan(a) or is_nan(b))
  claim is_nan(x.limit(a, b)) == (is_nan(x) or is_nan(a) or is_nan(b))
  claim is_nan(x.sign()) == is_nan(x)
}

// A generic rule is only proved for the types that it's used with, so this uses those two with
// each. It also ties `is_nan` above to the test that a user would make.
pub proof fn choices_hold_at_each_precision(
  doubles: [F64; 3],
  short: [DoubleDouble; 3],
  long: [QuadDouble; 3],
) {
  claim is_nan(doubles[0]) == doubles[0].is_nan()
  claim is_nan(short[0]) == short[0].is_nan() and is_nan(long[0]) == long[0].is_nan()

  // Keep all six, though `stet prove --prune` would drop four and leave the wider sizes unproved.
  each_choice_is_a_given_number(doubles[0], doubles[1], doubles[2])
  each_choice_is_a_given_number(short[0], short[1], short[2])
  each_choice_is_a_given_number(long[0], long[1], long[2])
  choices_keep_nan(doubles[0], doubles[1], doubles[2])
  choices_keep_nan(short[0], short[1], short[2])
  choices_keep_nan(long[0], long[1], long[2])
}

spec fn sign_of(n: Int) -> F64 {
  if n > 0 { 1.0 } else if n < 0 { -1.0 } else { 0.0 }
}

// The smaller, the larger, the limited number and the sign go by the numbers' exact values.
pub proof fn short_choices_are_exact(x: DoubleDouble, a: DoubleDouble, b: DoubleDouble) {
  require is_ieee(), not x.is_nan(), not a.is_nan(), not b.is_nan()

  spec (exact, first, second) = (total(x.words, 0), total(a.words, 0), total(b.words, 0))
  spec (low, high) = (min(first, second), max(first, second))
  claim total(a.smaller(b).words, 0) == low and total(a.larger(b).words, 0) == high
  claim if first == second { identical(a.smaller(b), a) and identical(a.larger(b), a) }
  claim if exact < low { total(x.limit(a, b).words, 0) == low }
  claim if exact > high { total(x.limit(a, b).words, 0) == high }
  claim if low <= exact <= high { identical(x.limit(a, b), x) }
  claim identical(x.sign().words, [sign_of(exact), 0.0])

  short_order_is_exact(a, b)  // This says which limit is the lower.
  short_order_is_exact(x, a)
  short_order_is_exact(x, b)  // Either limit may be the one that x is beyond.
  short_words_never_overlap(x)
  word_has_sign(x.words, 0)
  prove identical(DoubleDouble.from_float(-1.0).words, [-1.0, 0.0])
  prove identical(DoubleDouble.from_float(0.0).words, [0.0, 0.0])
  prove identical(DoubleDouble.from_float(1.0).words, [1.0, 0.0])
}

pub proof fn long_choices_are_exact(x: QuadDouble, a: QuadDouble, b: QuadDouble) {
  require is_ieee(), not x.is_nan(), not a.is_nan(), not b.is_nan()

  spec (exact, first, second) = (total(x.words, 0), total(a.words, 0), total(b.words, 0))
  spec (low, high) = (min(first, second), max(first, second))
  claim total(a.smaller(b).words, 0) == low and total(a.larger(b).words, 0) == high
  claim if first == second { identical(a.smaller(b), a) and identical(a.larger(b), a) }
  claim if exact < low { total(x.limit(a, b).words, 0) == low }
  claim if exact > high { total(x.limit(a, b).words, 0) == high }
  claim if low <= exact <= high { identical(x.limit(a, b), x) }
  claim identical(x.sign().words, [sign_of(exact), 0.0, 0.0, 0.0])

  long_order_is_exact(a, b)  // This says which limit is the lower.
  long_order_is_exact(x, a)
  long_order_is_exact(x, b)  // Either limit may be the one that x is beyond.
  long_words_never_overlap(x)
  word_has_sign(x.words, 0)
  prove identical(QuadDouble.from_float(-1.0).words, [-1.0, 0.0, 0.0, 0.0])
  prove identical(QuadDouble.from_float(0.0).words, [0.0, 0.0, 0.0, 0.0])
  prove identical(QuadDouble.from_float(1.0).words, [1.0, 0.0, 0.0, 0.0])
}

// ---- 7. Batches ----

// Each lane gets the answer that it would alone, and nothing allocates. Batch's operations claim
// that in src/batch.stet, and using each of them here has it proved for each kind of number.
pub fn batch_lanes_get_their_own_answers(
  doubles: Batch<F64>,
  short: Batch<DoubleDouble>,
  long: Batch<QuadDouble>,
) {
  use_each_operation(doubles)
  use_each_operation(short)
  use_each_operation(long)
}

fn use_each_operation<T: Batched>(a: Batch<T>) {
  _ = a.add(a).sub(a).mul(a).div(a).add_convolution([a], [Batch.filled(a.get(0))])
}

// ---- 8. Panics ----

pub type Operation = add | sub | mul | div | sqrt | neg | abs

inline fn apply<T: Real>(operation: Operation, a: T, b: T) -> T {
  match operation {
    :add => a.add(b)
    :sub => a.sub(b)
    :mul => a.mul(b)
    :div => a.div(b)
    :sqrt => a.sqrt()
    :neg => a.neg()
    :abs => a.abs()
  }
}

// No arithmetic panics, whatever its operands. In particular, every result passes the check that a
// number is made with.
pub fn short_arithmetic_never_panics(
  operation: Operation,
  a: DoubleDouble,
  b: DoubleDouble,
) -> DoubleDouble {
  proved require is_ieee()
  claim never panics

  proof short_sum_is_close(a.words, b.words)
  proof short_difference_is_close(a.words, b.words)
  proof either_sign_is_normal(a.words, 1.0)
  apply(operation, a, b)
}

pub fn long_arithmetic_never_panics(
  operation: Operation,
  a: QuadDouble,
  b: QuadDouble,
) -> QuadDouble {
  proved require is_ieee()
  claim never panics

  apply(operation, a, b)
}

pub type Source = float(F64) | whole(Int) | words([F64; 4]) | other_size(DoubleDouble, QuadDouble)

// Making a number from anything but text never panics.
pub fn short_conversions_never_panic(source: Source) -> DoubleDouble {
  proved require is_ieee()
  claim never panics

  match source {
    :float(x) => DoubleDouble.from_float(x)
    :whole(n) => DoubleDouble.from_int(n)
    :words(words) => DoubleDouble.from_words([words[0], words[1]])
    :other_size(_, long) => long.to_double_double()
  }
}

pub fn long_conversions_never_panic(source: Source) -> QuadDouble {
  proved require is_ieee()
  claim never panics

  match source {
    :float(x) => QuadDouble.from_float(x)
    :whole(n) => QuadDouble.from_int(n)
    :words(words) => QuadDouble.from_words(words)
    :other_size(short, _) => QuadDouble.from_double_double(short)
  }
}

// ---- 9. Allocation ----

// Each operation claims in src/ that it never allocates, apart from these, which are shared by the
// precisions or built into the language.
pub fn sin_cos_and_comparing_never_allocate(short: DoubleDouble, long: QuadDouble) -> Bool {
  claim never allocates

  short.sin() < short.cos() or long.sin() < long.cos() or short.to_float() == long.to_float()
}

pub fn a_doubles_powers_and_angles_never_allocate(x: F64, y: F64) -> F64 {
  claim never allocates

  Real.atan2(Real.pow(Real.exp(x), y), Real.ln(x))
}

pub fn choices_never_allocate(
  doubles: [F64; 3],
  short: [DoubleDouble; 3],
  long: [QuadDouble; 3],
) -> ([F64; 4], [DoubleDouble; 4], [QuadDouble; 4]) {
  claim never allocates

  (each_choice(doubles), each_choice(short), each_choice(long))
}

fn each_choice<T: Real>(numbers: [T; 3]) -> [T; 4] {
  [x, a, b] = numbers
  [a.smaller(b), a.larger(b), x.limit(a, b), x.sign()]
}
