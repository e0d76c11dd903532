# multidouble
Double-double and quad-double arithmetic for Stet. A number is the unevaluated sum of two or four
doubles, which gives it about 31 or 63 digits, with no allocation.

Add the package with `stet add DIR local/multidouble`, where DIR is this folder.

```stet
import local/multidouble { DoubleDouble, QuadDouble, Real }

// Import Real even if you have no generic code, since the operations belong to it.
fn golden_ratio<T: Real>() -> T { T.from_int(5).sqrt().add(T.from_int(1)).div(T.from_int(2)) }

fn main() {
  Console.print("{golden_ratio<F64>()}")  // 1.618033988749895
  Console.print("{golden_ratio<DoubleDouble>()}")  // 1.618033988749894848204586834366

  sine = QuadDouble.parse("0.1").sin()
  Console.print(sine.to_scientific(45))  // 9.98334166468281523068141984106220269899153880e-2
}
```

| On | Calls |
|-|-|
| Any `Real`: `F64`, `DoubleDouble` or `QuadDouble` | `add`, `sub`, `mul`, `div`, `neg`, `abs`, `sqrt`, `exp`, `ln`, `pow`, `sin`, `cos`, `sin_cos`, `atan2`, `wrap_angle`, `smaller`, `larger`, `limit`, `sign`, `from_float`, `from_int`, `parse`, `to_float`, `pi`, `precision`, `==`, `<` and `"{x}"` |
| `DoubleDouble` and `QuadDouble` | `words`, `from_words`, `is_nan`, `to_scientific(digits)` and `to_exact_text` |
| `QuadDouble` | `from_double_double` and `to_double_double` |
| `Batch<T>`, for any of the three | `of`, `filled`, `get`, `set`, `add`, `sub`, `mul`, `div` and `add_convolution` |
| The package | `two_sum(a, b)` and `two_product(a, b)`, which return a double's result and its exact error |

- Write `parse("0.1")` for a tenth. `from_float(0.1)` is exactly that double, which isn't one.
- `"{x}"` rounds to 31 or 63 digits. To save a number and get the same words back, use `to_exact_text`.
- Each word is the double that's nearest to what the earlier ones leave. So a word is at most half a
  unit in the last place of the one before, and equal numbers have equal words.
- `x.pow(y)` is x to the power y. Any number to the power 0 is 1, even zero, and a negative x needs
  a y that's exactly whole. At the two wider sizes:
  - A whole x to a positive whole y is exact if the answer's size is below 2^100 for a
    double-double, or 2^200 for a quad-double.
  - A power of two, such as 8 or 0.25, or its negative, to any whole y is exact if the answer's size
    is from 2^-1074 to 2^1023.
  - If y is exactly 0.5, the answer has the very words of `x.sqrt()`, so 9 gives exactly 3.
  - Other powers may be rounded, even if the true answer is simple, as 4 to the -0.5 is.
- `y.atan2(x)` is the angle of the point (x, y), from `-pi` to `pi`. The negative x axis gives `pi`,
  and the origin 0.
- `wrap_angle` leaves an angle from `-pi` to `pi` as it is. From any other, it takes away the whole
  turns that leave it nearest zero. Those are true turns, so `pi + pi` doesn't quite wrap to zero.
- An `F64` keeps a double's own `exp`, `ln`, `pow` and `atan2`, with their infinities and signed
  zeros. Its `wrap_angle` is within 2^-50, and gives NaN for an infinity.
- `a.smaller(b)` and `a.larger(b)` give one of the two with its very same words, and `a` if they're
  equal. Every word counts, and a double's two zeros are equal.
- `x.limit(a, b)` gives the lower limit if x is below both, the upper if it's above both, and
  otherwise x as it is. The limits may come in either order, and may be equal.
- `x.sign()` is 1, -1 or a positive 0, at x's precision. For an `F64` outside a generic routine, write
  `Real.sign(x)`, since there `x.sign()` is the double's own, which keeps a negative zero.
- Likewise write `Real.sin(x)` and `Real.cos(x)` for an `F64` outside a generic routine. There `x.sin()`
  and `x.cos()` are the double's own, which give NaN if x's size is over 2^53 (about 9e15), and may be
  off by 1e-23 from 2e8 on. `Real.sin(1e22)` is -0.8522008497671888. `sin_cos` takes any angle.
- `pi` and `precision` are constants of the type: `F64.pi` is 3.141592653589793, and `F64.precision`
  is 53 bits, against 106 and 212 for the wider sizes.
- A `Batch` holds eight numbers and works on them at once, which is several times faster. Each gets
  the answer that it would alone. Generic code asks for `T: Batched` in place of `T: Real`.
  `total.add_convolution(a, b)` adds the first of `a` times the last of `b`, and so on through `a`,
  as in a product of power series.
- Dividing batches takes the same time however many numbers they were given. The other lanes hold
  zero, so at the wider sizes a quotient has NaN wherever its divisor wasn't filled. Five such lanes
  make a later `add`, `sub`, `mul` or `add_convolution` up to about ten times slower. Fill a
  divisor's spare lanes with 1 to avoid that.

## Error and speed
The bounds are relative to the true answer. They hold when nearly equal values cancel, for a
logarithm next to 1, for a huge power, and for an angle of any size, even next to a multiple of pi.
The times are from bench/main.stet, on one core of a Xeon with fused multiply-add. Those from `exp`
to `wrap_angle` are from one that's about a fifth slower.

| | Double-double | | Quad-double | |
|-|-|-:|-|-:|
| `add`, `sub` | 2^-104 | 2.5 ns | 2^-211 | 13 ns, or 30 if over 40 bits cancel |
| `mul` | 2^-103 | 2 ns | 2^-204 | 13 ns |
| `div` | 2^-102 | 3 ns | 2^-203 | 20 ns |
| `sqrt` | 2^-103 | 5 ns | 2^-204 | 19 ns |
| `sin`, `cos`, `sin_cos` | 2^-101 | 150 ns | 2^-203 | 430 ns |
| `exp` | 2^-100 | 170 ns | 2^-202 | 540 ns |
| `ln` | 2^-100 | 190 ns | 2^-202 | 500 ns |
| `pow` | 2^-90 | 400 ns | 2^-192 | 1,100 ns |
| `atan2` | 2^-100 | 210 ns | 2^-202 | 520 ns |
| `wrap_angle` | 2^-100 | 35 ns | 2^-202 | 130 ns |
| `parse` | 2^-106 | | 2^-212 | |

`smaller`, `larger`, `limit` and `sign` round nothing, and take from 1 to 12 ns.

For a number of any size from 1e-290 to 1, `exp`, `sin`, `cos` and the angle of a point whose x is near
1 take at most about three times as long as they do near 1. Below 2^-110, which is about 8e-34, they
leave out terms that are far inside the bounds: `exp` gives 1 + x, `sin` x, and `cos` exactly 1.

bench/load.stet times a whole mix of work. There, printing a number exactly and reading it back takes
about 0.3 µs for a double-double, and 0.5 µs for a quad-double.

## Out of range
The range is that of a double.
- An overflow gives NaN. There are no infinities. An answer above 2^1023, which is half the largest
  double, may already count as an overflow.
- A question with no real answer gives NaN too: a division by zero, the root of a negative number,
  the logarithm of zero or less, zero to a negative power, or a negative number to a power that isn't
  whole.
- So does any operation on a NaN, even NaN to the power 0, so one `is_nan()` at the end is enough.
  That includes `smaller`, `larger`, `limit` and `sign`, whichever number is the NaN. Those four keep
  an `F64`'s NaN too.
- Underflow is gradual, and adds at most 2^-1070 to an error. That starts to cost digits below about
  1e-290 for a double-double, and 1e-258 for a quad-double. An answer that's far too small is 0.
- `parse` fails with `:malformed` or `:too_large`.

## The triple pendulum
examples/pendulum releases the same pendulum at each precision, and moves it by a Taylor series
whose order suits that precision. It takes under 2 seconds on two cores with AVX-512, and `--help`
lists its options.

    stet build examples/pendulum/main.stet -o tmp/pendulum && tmp/pendulum

It prints how far each run is from a quad-double one, and then when each was first 10 cm away. The
quad-double column is an estimate, from a second run that starts a rounding away and takes shorter
steps. Some of the rows are left out here.

    seconds         double  double-double    quad-double
          5        7.9e-13        2.0e-28        2.2e-60
         15         2.3e-3        3.8e-19        3.9e-51
         30         parted         5.4e-8        5.6e-40
         60         parted         parted         8.5e-6

    Double (order 20) parts after 16.75 s.
    Double-double (order 38) parts after 36 s.
    Quad-double (order 75) parts after 64 s.

## What's proved, checked and tested
Stet's prover doesn't know exactly how a double rounds. So the proofs about answers and panics have
one condition, `is_ieee()` in proofs/ieee.stet: that `+`, `*` and `mul_add` round and overflow as
IEEE 754 requires. That condition is only tested. The results are stated in proved.stet and beside
the code in src/, and their reasons are in proofs/.

**Proved,** for all inputs. A rule is about double-doubles and quad-doubles, unless it names plain
doubles.
- For plain doubles, `two_sum` loses nothing unless its sum overflows. Nor does `two_product`, unless
  its product overflows or is below 2^-968.
- Unless a number is NaN, each of its words is finite, and is the double that's nearest to what the
  earlier ones leave. So they descend in size and don't overlap.
- A sum, a difference or a product is either NaN or within its bound above, however much cancels.
  Underflow can add 2^-1070 to a product's error, and nothing to the others'.
- These give NaN: a division by zero, the root of a negative number, the exponential of 710 or more,
  the logarithm of zero or less, zero to a negative power, and a negative number to a power that
  isn't whole.
- The four operations, square root, `neg`, `abs`, `sin_cos`, `exp`, `ln`, `pow`, `atan2` and
  `wrap_angle` give NaN if they're given one.
- A number to the power of exactly 0.5 has the same words as its square root.
- An angle from `atan2` or `wrap_angle` is either NaN or from `-pi` to `pi`, and `wrap_angle` leaves
  an angle in that range as it is. That holds for a plain double's `wrap_angle` too, but is only
  tested for its `atan2`.
- The smaller, the larger and the limited number are each one of the numbers that were given, with
  the same words. That holds for plain doubles too.
- `smaller`, `larger`, `limit` and `sign` give NaN if they're given one, and never otherwise. That
  holds for plain doubles too.
- Those four, `<` and `>` go by the numbers' exact values. It's only tested that the first of two
  equal limits counts, and that plain doubles other than NaN get the right answers.
- In a batch, even of plain doubles, each lane gets the same words from the four operations and the
  convolution as it would alone, or both get NaN.
- The four operations, square root, `neg`, `abs`, `two_sum` and `two_product` never panic. Nor do
  conversions from doubles, from integers and between the two sizes.
- The four operations, square root, sine, cosine, `exp`, `ln`, `pow`, `atan2`, `wrap_angle`,
  `smaller`, `larger`, `limit` and `sign` never allocate. Nor do a batch's four operations and its
  convolution, or `two_sum` and `two_product`. That holds for plain doubles too, but their square
  root, sine and cosine are Stet's own, and have no such proof here. Printing does allocate.

Those rules leave two gaps, which are only tested:
- That a call doesn't panic, unless it's listed above as never panicking.
- That arithmetic and the functions don't give NaN where there's a real answer of up to 2^1023.

**Checked on every call:** `parse`, the sine, the cosine and `wrap_angle` would panic rather than
return words that overlap.

**Only tested,** against exact big-integer arithmetic, on inputs that tie, cancel, underflow and
overflow:
- The bounds on division, square root, sine and cosine, which come from error analysis by hand. So
  do the ordered sums that they use, in `settled` and in quick_trig.stet.
- The bounds on `exp`, `ln`, `pow`, `atan2` and `wrap_angle`, which are by hand too. Also the
  answers that they give exactly, which include every whole power of a power of two that's in range.
- The reduction of an angle. Its quick way's error is measured against its margin. Its slow way
  takes more digits if it needs them, so it doesn't matter how near an angle is to a multiple of
  pi/2.
- That a quotient or a power that overflows is NaN, and an exponential that overflows below 710.
- Decimal conversion, `pi`, `==`, and the values that `neg`, `abs` and the other conversions give.

**Only tested,** against the plain versions in tests/plain and examples/pendulum/plain.tests: that
the tuned code gives the very same words and text, apart from a zero's sign, and the sine and cosine
of an angle below 1e-30.

The pendulum is tested by its energy, by the period of a small swing, and by changing its steps.
test/releases.stet tries hundreds of releases, and slow/more_releases.stet thousands. That a second
run shows the first one's error is tested with doubles, whose true error can be measured.
Only a built program runs real vector instructions, so test/full_size.stet tries those, and the
speed. test/even_speed.stet times tiny numbers, and the division of batches that aren't full.
