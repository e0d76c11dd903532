# Notes

## Rules that must always hold
1. The basic sum and product lose nothing: barring overflow and underflow, the result plus its error
   is exactly the true answer.
2. Every number's words come in descending size, and never overlap.
3. Every answer is within its stated bound of the true one, even when nearly equal values cancel.
4. A bad answer never passes for a number. At double-double and quad-double, an overflow or a question
   with no real answer gives NaN. At all three precisions, smaller, larger, limit and sign give NaN
   whenever any number that they're given is NaN, a limit included.
5. Decimal conversion rounds correctly, and a number that's saved as exact text reads back the same.
6. Arithmetic allocates nothing, and nor do exponentials, logarithms, powers, angles, smaller, larger,
   limit and sign. Millions of quad-double operations take seconds, and a million exponentials,
   logarithms, powers or angles take a few seconds at most.
7. A number in a batch gets the same answers as it would alone.
8. An angle that comes from a point or from wrapping is never beyond pi either way, as its precision
   holds pi, and wrapping it again changes nothing.
9. The smaller, the larger and the limited number are each one of the numbers that were given, with
   the very same words.

## Other rules
- `parse` takes an optional sign, digits with an optional point, and an optional exponent, at any
  length. It refuses spaces, "inf" and "NaN". Text that's too small for a double reads as zero.
- Printing rounds ties to even. `"{x}"` drops trailing zeros, and has an exponent only below 1e-6 or
  from 1e21 up.
- A zero's sign means nothing, and isn't printed. So the negative x axis has the angle pi, whatever
  its zero's sign.
- NaN is neither equal to, less than nor greater than any number, even itself.
- The exponential of 0 is exactly 1, and the logarithm of 1 is exactly 0.
- Zero to a positive power is 0. A negative number to an odd power is negative, however large that is.
- Of two equal limits, the first counts.
- A batch's lanes are numbered 0 to 7. `Batch.of` panics if it's given more than eight numbers, and
  `add_convolution` panics if `a` is longer than `b`.
- The pendulum has three equal masses on rods of one meter, with g = 9.81 m/s². It starts at rest,
  and the paths are compared four times a second.
