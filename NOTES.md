# Notes

## Open questions about the spec
- SPEC.md asks when the pendulum's paths part, but nothing here is more precise than a quad-double,
  so there's no true path to judge that one by. The example compares it with a second quad-double
  run that takes shorter steps, and so rounds differently.

## Rules that must always hold
1. The basic sum and product lose nothing: barring overflow and underflow, the result plus its error
   is exactly the true answer.
2. Every number's words come in descending size, and never overlap.
3. Every answer is within its stated bound of the true one, even when nearly equal values cancel.
4. An answer that's out of range never passes for an ordinary number.
5. Decimal conversion rounds correctly, and a number that I save as exact text reads back the same.
6. Arithmetic allocates nothing, and gets through millions of quad-double operations in seconds.
