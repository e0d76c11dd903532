# Reviews

## 2027-01-07, at fe3c337
**No bug found.**

### What I tried
I built an outside caller, and checked its answers against Python's fractions and mpmath.
- A million generated calls at both sizes, with ties, cancellation, gaps between words, table edges,
  multiples of pi, underflow and overflow. They covered arithmetic, the functions, comparisons,
  `smaller`, `larger`, `limit`, `sign`, batches, parsing and printing. Then 200,000 calls on edge
  values, from 2^-1074 to just past the largest double, and on whole powers up to their exact limit.
  Nothing panicked, overlapped or was NaN too early. The worst error was 38% of its bound.
- NaN in each place of each operation, a double's zeros and infinities, and malformed or long text.
- Each function's time on numbers from 2^-1060 to 2^1000.
- README's sample and pendulum, which print what it shows, and 15 other releases: hanging, level,
  balanced, tiny and out of range.

### For the owner to decide
The one that's likeliest to hurt comes first.
1. **A plain double can lose a NaN** (NOTES.md's second question). The larger of 3 and NaN is 3, 7
   limited by NaN and 1 is 7, and the sign of NaN is 0. So a generic step-size control can accept, with
   doubles, a step whose error is NaN, and that depends on the errors' order. The ticket's words ask
   for this. Both wider sizes give NaN.
2. **Outside a generic routine, a double lacks some of what README's table lists.** `F64.pi` and
   `F64.precision` don't compile ("isn't `pub`"). For the double 1e22, `x.sin()` and `x.cos()` are
   Stet's own and give NaN, while `Real.sin(x)` gives -0.8522008497671888. README only warns of this
   for `sign`.
3. **Some tiny numbers are about ten times slower.** A million quad-double calls of `exp` near 1e-271
   take 7 s, against 0.6 s near 1. `sin` and `atan2` near 1e-151 take 5 s. Rule 6 in NOTES.md says "a
   few seconds at most", though its ticket only asked that of ordinary numbers.
4. **A saved NaN doesn't read back.** `to_exact_text` gives "NaN", which `parse` refuses as malformed.
5. **An answer above 2^1023 may be NaN though it fits.** For double-doubles, -4.609185348833465e307
   plus the largest double is NaN, and in the other order it's 1.34e308.
6. **The quad-double's parting time is an estimate.** Released at 180, 180 and 180 degrees, where it
   should stay balanced, it's said to part after 19 s, and truly does after 19.75 s.
