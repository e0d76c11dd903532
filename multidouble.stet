// Numbers that are held as the unevaluated sum of two or four doubles.

pub module

import ./src/batch
import ./src/batch_words
import ./src/double_double
import ./src/error_free
import ./src/parsing
import ./src/printing
import ./src/quad_double
import ./src/real

pub type DoubleDouble = double_double.DoubleDouble
pub type QuadDouble = quad_double.QuadDouble
pub trait Real = real.Real
pub type ParseError = parsing.ParseError
pub type DigitCount = printing.DigitCount
pub type Batch<T: Batched> = batch.Batch<T>
pub trait Batched = batch.Batched
pub type Lane = batch_words.Lane

// Returns `a + b` as a double would round it, and the error of that rounding. The two add up to
// exactly the true sum, unless that overflows.
pub fn two_sum(a: F64, b: F64) -> (F64, F64) {
  claim never allocates
  claim never panics

  // Knuth's branchless sum can overflow on the way when an operand is the largest double.
  if a.abs() >= b.abs() {
    error_free.ordered_two_sum(a, b)
  } else {
    error_free.ordered_two_sum(b, a)
  }
}

// Returns `a * b` as a double would round it, and the error of that rounding. The two add up to
// exactly the true product, unless that overflows, or is below 2^-968 so that its error underflows.
pub fn two_product(a: F64, b: F64) -> (F64, F64) {
  claim never allocates
  claim never panics

  error_free.two_product(a, b)
}
