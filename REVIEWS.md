# Reviews

## 2027-01-07, at fe3c337
**No bug found.**

### What I tried
I built an outside caller, and checked its answers against Python's fractions and mpmath.
- A million generated calls at both sizes, with ties, cancellation, gaps between words, table edges,
  multiples of pi, underflow and overflow. They covered arithmetic, the functions, comparisons,
  `smaller`, `larger`, `limit`, `sign`, batches, parsing and printing. Then 200,000 calls on edge
  values, from 2^-1074 to just past the largest double, and on whole powers up to their exact limit.
  Nothing panicked, overlapped or was NaN too early. The worst error was 38% of its bound.
- NaN in each place of each operation, a double's zeros and infinities, and malformed or long text.
- Each function's time on numbers from 2^-1060 to 2^1000.
- README's sample and pendulum, which print what it shows, and 15 other releases: hanging, level,
  balanced, tiny and out of range.

### For the owner to decide
The one that's likeliest to hurt comes first.
1. **A plain double can lose a NaN** (NOTES.md's second question). The larger of 3 and NaN is 3, 7
   limited by NaN and 1 is 7, and the sign of NaN is 0. So a generic step-size control can accept, with
   doubles, a step whose error is NaN, and that depends on the errors' order. The ticket's words ask
   for this. Both wider sizes give NaN.
2. **Outside a generic routine, a double lacks some of what README's table lists.** `F64.pi` and
   `F64.precision` don't compile ("isn't `pub`"). For the double 1e22, `x.sin()` and `x.cos()` are
   Stet's own and give NaN, while `Real.sin(x)` gives -0.8522008497671888. README only warns of this
   for `sign`.
3. **Some tiny numbers are about ten times slower.** A million quad-double calls of `exp` near 1e-271
   take 7 s, against 0.6 s near 1. `sin` and `atan2` near 1e-151 take 5 s. Rule 6 in NOTES.md says "a
   few seconds at most", though its ticket only asked that of ordinary numbers.
4. **A saved NaN doesn't read back.** `to_exact_text` gives "NaN", which `parse` refuses as malformed.
5. **An answer above 2^1023 may be NaN though it fits.** For double-doubles, -4.609185348833465e307
   plus the largest double is NaN, and in the other order it's 1.34e308.
6. **The quad-double's parting time is an estimate.** Released at 180, 180 and 180 degrees, where it
   should stay balanced, it's said to part after 19 s, and truly does after 19.75 s.

## 2027-01-07, again, at a6ab666
**No bug found.** The six points above still stand, since the code hasn't changed.

### What I tried
I looked where the first review didn't, with an outside caller and Python's fractions, decimal and
mpmath.
- A search that keeps changing the worst inputs so far, for each arithmetic operation and function
  whose bound is only tested. After 2.8 million calls, the worst error was 50% of its bound, for a
  double-double quotient. Then 60,000 built cases: huge angles whose words cancel to a multiple of
  pi/2 or of a table's step, powers of numbers next to 1, and whole powers at the ends of the range.
- 330,000 calls that included `from_words` on shuffled, overlapping and infinite words, conversions,
  all six comparisons, sorting, printing up to 3,000 digits, ties that the 1,500th place decides, and
  batches and convolutions with bad lanes among good ones. All were right, and got the same answers
  from a plain build, `--dev`, `--min`, `--no-avx512` and a release.
- Constants that are worked out at build time, and two callers at once. Both match a plain call.
- The pendulum, against my own 400-bit integrator of Lagrange's equations, from four chaotic
  releases. The double's and double-double's parting times were all right. The quad-double's estimate
  was from 1 s early to 0.25 s late, and README's 64 s is truly 64.25 s. Also odd options, and one core.
- Not tried: running on ARM, Wasm, JavaScript or a processor without fused multiply-add. The caller
  builds for the first three.

### For the owner to decide
The one that's likeliest to hurt comes first.
1. **Dividing batches that aren't full can be slower than not using a batch.** With three numbers in
   each `Batch.of`, a quad-double `div` took 230 to 370 ns, against 60 to 140 ns for the three alone
   and about 45 ns for a full batch. A double-double one took 100 to 145 ns, against about 25 ns
   alone. The answers are right, but README says "several times faster", with no exception.
2. **Some powers that a double gets exactly aren't exact.** For double-doubles, 2 to the power -1 is
   0.5 + 2.9e-34, 9 to the power 0.5 is 3 - 4.0e-32, and 2 to the power 300 isn't a power of two.
   Quad-doubles miss these too. That's within the bound, and README doesn't promise more. But a generic
   routine that scales by `two.pow(n)` loses nothing with doubles, and rounds at the wider sizes.
3. **`F64.parse` refuses a sliver of text that fits a double.** "1.797693134862315807937289714053034e308"
   rounds to the largest double, but fails with `:too_large`, as it does for a double-double. A
   quad-double reads it. This is akin to the first review's fifth point.
