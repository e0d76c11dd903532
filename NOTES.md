# Notes

## Open questions about the spec
- SPEC.md asks when the pendulum's paths part, but nothing here is more precise than a quad-double,
  so there's no true path to judge that one by. The example compares it with a second quad-double
  run that starts a rounding away and takes shorter steps. So its time is an estimate, which tends
  to be about a second early.
- Should the top half of a double's range be usable? Today an answer above 2^1023 may be NaN though
  it fits. With the largest double as `b`, `a.add(b)` can be NaN where `b.add(a)` isn't. Mending
  that would take a second try of each sum that overflows, and new proofs.
- Should `parse` read "NaN"? Today it fails, so a saved run that went out of range is noticed when
  it's loaded, but can't be loaded as it was.

## Rules that must always hold
1. The basic sum and product lose nothing: barring overflow and underflow, the result plus its error
   is exactly the true answer.
2. Every number's words come in descending size, and never overlap.
3. Every answer is within its stated bound of the true one, even when nearly equal values cancel.
4. An overflow, a division by zero or the root of a negative number never passes for a number.
5. Decimal conversion rounds correctly, and a number that I save as exact text reads back the same.
6. Arithmetic allocates nothing, and gets through millions of quad-double operations in seconds.
7. A number in a batch gets the same answers as it would alone.

## Other rules
- `parse` takes an optional sign, digits with an optional point, and an optional exponent, at any
  length. It refuses spaces, "inf" and "NaN", so a NaN that's saved as text doesn't read back.
- Text that's too small for a double reads as zero, and doesn't fail.
- Printing rounds ties to even. `"{x}"` drops trailing zeros, and has an exponent only below 1e-6 or
  from 1e21 up.
- A zero's sign means nothing, and isn't printed.
- NaN is neither equal to, less than nor greater than any number, even itself.
- An `F64` that's used as a `Real` keeps a double's own rules, so it overflows to an infinity.
- `two_product` is exact down to a product of 2^-968. `two_sum` is exact whenever its sum is finite.
- A batch's lanes are numbered 0 to 7. `Batch.of` fills those that it isn't given with zero, and
  panics if it's given more than eight numbers. `add_convolution` panics if `a` is longer than `b`.
- The pendulum has three equal masses on rods of one meter, with g = 9.81 m/s². It starts at rest,
  at angles from -360 to 360 degrees, and the paths are compared four times a second.
