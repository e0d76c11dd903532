# Notes

## Open questions about the spec
None.

## Rules that must always hold
1. The basic sum and product lose nothing: barring overflow and underflow, the result plus its error
   is exactly the true answer.
2. Every number's words come in descending size, and never overlap.
3. Every answer is within its stated bound of the true one, even when nearly equal values cancel.
4. At double-double and quad-double, an overflow or a question with no real answer never passes for
   a number. That covers a division by zero, the root of a negative number, the logarithm of zero or
   less, zero to a negative power, and a negative number to a power that isn't whole.
5. Decimal conversion rounds correctly, and a number that I save as exact text reads back the same.
6. Arithmetic allocates nothing, and gets through millions of quad-double operations in seconds. So
   do exponentials, logarithms, powers and angles, where a million take a few seconds at most.
7. A number in a batch gets the same answers as it would alone.
8. An angle that comes from a point or from wrapping is never beyond pi either way, as its precision
   holds pi, and wrapping it again changes nothing.
9. The smaller, the larger and the limited number are each one of the numbers that I gave, with the
   very same words. None of those allocates, and nor does the sign.
10. Smaller, larger, limit and sign never lose a NaN, at any of the three precisions. They give NaN
    whenever any number that I give them is NaN, a limit included.

## Other rules
- `parse` takes an optional sign, digits with an optional point, and an optional exponent, at any
  length. It refuses spaces, "inf" and "NaN", so a NaN that's saved as text doesn't read back.
- Text that's too small for a double reads as zero, and doesn't fail.
- Printing rounds ties to even. `"{x}"` drops trailing zeros, and has an exponent only below 1e-6 or
  from 1e21 up.
- A zero's sign means nothing, and isn't printed.
- NaN is neither equal to, less than nor greater than any number, even itself.
- An `F64` that's used as a `Real` keeps a double's own rules, so it overflows to an infinity.
  Its exponential, logarithm, power and angle of a point are its own, with their signed zeros.
- An answer above 2^1023 may be NaN though it fits, and that can depend on the operands' order.
- The exponential of 0 is exactly 1, and the logarithm of 1 is exactly 0.
- From 1e-290 to 1 in size, an exponential, a sine, a cosine and the angle of a point whose x is near 1
  take at most about three times as long as near 1. For that, answers for sizes below 1e-30 may
  leave out terms that are within the bound.
- Any number to the power 0 is 1, even zero, but NaN to the power 0 and 1 to the power NaN are NaN.
  Zero to a positive power is 0. A negative number to an odd power is negative, however large that is.
- A whole number to a positive whole power is exact below 2^100, or 2^200 for a quad-double. A power
  of two, or its negative, to any whole power is exact if the answer's size is from 2^-1074 to 2^1023.
- A number to the power of exactly one half has the very words of its square root.
- The negative x axis has the angle pi, whatever its zero's sign. The origin has the angle 0.
- Wrapping leaves an angle from -pi to pi as it is. From any other, it takes away true turns.
- The smaller of two numbers is the second if that's less than the first, and otherwise the first.
  The larger is the second if that's greater. Every word counts, and a double's two zeros are equal.
- A number that's below both its limits gives the lower, and one that's above both gives the upper.
  Any other comes back as it is. The limits may come in either order. Of equal ones, the first counts.
- The sign is 1 for a positive number, -1 for a negative one, and a positive 0 for either zero.
- `two_product` is exact down to a product of 2^-968. `two_sum` is exact whenever its sum is finite.
- A batch's lanes are numbered 0 to 7. `Batch.of` fills those that it isn't given with zero, and
  panics if it's given more than eight numbers. `add_convolution` panics if `a` is longer than `b`.
- However many numbers two batches are given, dividing them takes at most about twice as long as
  dividing full ones.
- The pendulum has three equal masses on rods of one meter, with g = 9.81 m/s². It starts at rest,
  at angles from -360 to 360 degrees, and the paths are compared four times a second.
- The quad-double pendulum is judged by a second quad-double run, so its parting time is an estimate,
  which tends to be about a second early.
