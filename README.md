# multidouble
This is a Stet package for calculations that need more digits than a double's 16, such as following
a chaotic triple pendulum after rounding error would have swamped its motion. It offers two wider
numbers, with arithmetic, the usual functions and decimal conversion. A `DoubleDouble` has about 31
digits, and a `QuadDouble` about 63. Each is the exact sum of two or four doubles, which are called
its words, so arithmetic allocates nothing and takes nanoseconds.

## A first program
Make a project and add the package to it. These commands suppose that the package's folder is named
multidouble, and that you start in the folder above it.

    stet new golden tool empty
    cd golden
    stet add ../multidouble local/multidouble

Put this in src/main.stet, and run it with `stet run src/main.stet`. One generic routine serves all
three precisions, since `F64`, `DoubleDouble` and `QuadDouble` are each a `Real`.

```stet
import local/multidouble { DoubleDouble, QuadDouble, Real }

// Import Real even if you have no generic code, since the operations belong to it.
fn golden_ratio<T: Real>() -> T { T.from_int(5).sqrt().add(T.from_int(1)).div(T.from_int(2)) }

fn main() {
  Console.print("{golden_ratio<F64>()}")  // 1.618033988749895
  Console.print("{golden_ratio<DoubleDouble>()}")  // 1.618033988749894848204586834366

  sine = QuadDouble.parse("0.1").sin()
  Console.print(sine.to_scientific(45))  // 9.98334166468281523068141984106220269899153880e-2
}
```

## The triple pendulum
The example releases the same pendulum at each precision, and moves it by a Taylor series whose
order suits that precision. Run it from this folder:

    stet build examples/pendulum/main.stet -o tmp/pendulum && tmp/pendulum

Once it's built, it takes from 2 to 3 seconds on two cores with AVX-512. It prints how many meters
each run is from a quad-double one, and then when each was first 10 cm away. Some lines are left out
here.

    seconds         double  double-double    quad-double
          5        7.9e-13        2.0e-28        2.2e-60
         15         2.3e-3        3.8e-19        3.9e-51
         30         parted         5.4e-8        5.6e-40
         60         parted         parted         8.5e-6

    Double (order 20) parts after 16.75 s.
    Double-double (order 38) parts after 36 s.
    Quad-double (order 75) parts after 64 s.

The options `--top`, `--middle` and `--bottom` set the rods' angles, from -360 to 360 degrees, and
`--seconds` limits the run.

The quad-double column is an estimate, from a second run that starts a rounding away and takes
shorter steps. In the releases that were checked against a 400-bit calculation, its parting time was
from a second early to a quarter of a second late. The true time for the run above is 64.25 s.

## The calls
| On | Calls |
|-|-|
| Any `Real`: `F64`, `DoubleDouble` or `QuadDouble` | `add`, `sub`, `mul`, `div`, `neg`, `abs`, `sqrt`, `exp`, `ln`, `pow`, `sin`, `cos`, `sin_cos`, `atan2`, `wrap_angle`, `smaller`, `larger`, `limit`, `sign`, `from_float`, `from_int`, `parse`, `to_float`, `pi`, `precision`, `==`, `<` and `"{x}"` |
| `DoubleDouble` and `QuadDouble` | `words`, `from_words`, `is_nan`, `to_scientific(digits)` and `to_exact_text` |
| `QuadDouble` | `from_double_double` and `to_double_double` |
| `Batch<T>`, for any of the three | `of`, `filled`, `get`, `set`, `add`, `sub`, `mul`, `div` and `add_convolution` |
| The package | `two_sum(a, b)` and `two_product(a, b)`, which return a double's result and its exact error |

The details below are about the two wider sizes, unless they name plain doubles.

### Words and constants
- Each word is the double that's nearest to what the earlier ones leave. So a word is at most half a
  unit in the last place of the one before, and equal numbers have equal words.
- `pi` and `precision` are constants of the type. `F64.pi` is 3.141592653589793, and `F64.precision`
  is 53 bits, against 106 and 212 for the wider sizes.

### Reading and printing
- Write `parse("0.1")` for a tenth. `from_float(0.1)` is exactly that double, which isn't one.
- `"{x}"` rounds to 31 or 63 digits. To save a number and get the same words back, use
  `to_exact_text`. A NaN is saved as "NaN", which doesn't read back.
- `parse` fails with `:malformed` or `:too_large`. A double and a double-double refuse a sliver of
  text that would round to the largest double, such as "1.797693134862315807937289714053034e308".

### Powers
`x.pow(y)` is x to the power y. Any number to the power 0 is 1, even zero, and a negative x needs a
y that's exactly whole. Three kinds of power are exact, and others may be rounded even if the true
answer is simple, as 4 to the -0.5 is.
- If y is exactly 0.5, the answer has the very words of `x.sqrt()`, so 9 gives exactly 3.
- A whole x to a positive whole y is exact if the answer's size is below 2^100 for a double-double,
  or 2^200 for a quad-double.
- A power of two, such as 8 or 0.25, or its negative, to any whole y is exact if the answer's size
  is from 2^-1074 to 2^1023.

### Angles
- Angles are in radians, and may be of any size.
- `y.atan2(x)` is the angle of the point (x, y), from `-pi` to `pi`. The negative x axis gives `pi`,
  and the origin 0.
- `wrap_angle` leaves an angle from `-pi` to `pi` as it is. From any other, it takes away the whole
  turns that leave it nearest zero. Those are true turns, so `pi + pi` doesn't quite wrap to zero.

### Choosing a number
These four calls round nothing, and work the same way for plain doubles.
- `a.smaller(b)` and `a.larger(b)` give one of the two with its very same words, and `a` if they're
  equal. Every word counts, and a double's two zeros are equal.
- `x.limit(a, b)` gives the lower limit if x is below both, the upper if it's above both, and
  otherwise x as it is. The limits may come in either order, and may be equal.
- `x.sign()` is 1, -1 or a positive 0, at x's precision.
- Each gives NaN if any number that it's given is NaN.

### Batches
- A `Batch` holds eight numbers of any one precision and works on them at once, which is several
  times faster. Each gets the answer that it would alone. Generic code asks for `T: Batched` in
  place of `T: Real`.
- `total.add_convolution(a, b)` adds the first of `a` times the last of `b`, and so on through `a`,
  as in a product of power series.
- Dividing batches that aren't full usually takes as long as dividing full ones, and at most about
  twice as long.
- The lanes that `Batch.of` isn't given hold zero, so at the wider sizes a quotient has NaN wherever
  its divisor wasn't filled. Five such lanes make a later `add`, `sub`, `mul` or `add_convolution` up
  to about ten times slower. Fill a divisor's spare lanes with 1 to avoid that.

### Plain doubles
- An `F64` keeps a double's own arithmetic, `exp`, `ln`, `pow` and `atan2`, with their infinities and
  signed zeros. Its `wrap_angle` is within 2^-50, and gives NaN for an infinity.
- Outside a generic routine, write `Real.sign(x)`. There `x.sign()` is the double's own, which keeps
  a negative zero.
- Likewise write `Real.sin(x)` and `Real.cos(x)`. The double's own give NaN if x's size is over 2^53
  (about 9e15), and may be off by 1e-23 from 2e8 on. `Real.sin(1e22)` is -0.8522008497671888, and
  `sin_cos` takes any angle.

### Out of range
The range is that of a double.
- An overflow gives NaN, and there are no infinities. An answer above 2^1023, which is half the
  largest double, may already count as an overflow, and that can depend on the operands' order.
- A question with no real answer gives NaN too: a division by zero, the root of a negative number,
  the logarithm of zero or less, zero to a negative power, or a negative number to a power that isn't
  whole.
- Any operation on a NaN gives NaN, even NaN to the power 0, so one `is_nan()` at the end is enough.
- Underflow is gradual, and adds at most 2^-1070 to an error. That starts to cost digits below about
  1e-290 for a double-double, and 1e-258 for a quad-double. An answer that's far too small is 0.

## Error and speed
The bounds are relative to the true answer. They hold when nearly equal values cancel, for a
logarithm next to 1, for a huge power, and for an angle of any size, even next to a multiple of pi.
The times are from bench/main.stet, all on one core of a 2.1 GHz Xeon with AVX-512.

| | Double-double | | Quad-double | |
|-|-|-:|-|-:|
| `add`, `sub` | 2^-104 | 3 ns | 2^-211 | 16 ns, or 35 if over 40 bits cancel |
| `mul` | 2^-103 | 2 ns | 2^-204 | 15 ns |
| `div` | 2^-102 | 4 ns | 2^-203 | 24 ns |
| `sqrt` | 2^-103 | 6 ns | 2^-204 | 23 ns |
| `sin`, `cos`, `sin_cos` | 2^-101 | 190 ns | 2^-203 | 540 ns |
| `exp` | 2^-100 | 180 ns | 2^-202 | 560 ns |
| `ln` | 2^-100 | 200 ns | 2^-202 | 500 ns |
| `pow` | 2^-90 | 420 ns | 2^-192 | 1,100 ns |
| `atan2` | 2^-100 | 220 ns | 2^-202 | 520 ns |
| `wrap_angle` | 2^-100 | 35 ns | 2^-202 | 140 ns |
| `parse` | 2^-106 | | 2^-212 | |

`smaller`, `larger`, `limit` and `sign` take from 1 to 13 ns. In bench/load.stet, which times a whole
mix of work, printing a number exactly and reading it back takes about 0.4 µs for a double-double,
and 0.7 µs for a quad-double.

For a number of any size from 1e-290 to 1, `exp`, `sin`, `cos` and the angle of a point whose x is near
1 take at most about three times as long as they do near 1. Below 2^-110, which is about 8e-34, they
leave out terms that are far inside the bounds: `exp` gives 1 + x, `sin` x, and `cos` exactly 1.
There's no such promise for `ln`, `pow` or the angle of a point such as (1e150, 1), which can be
slower when a step on the way is tiny.

## What's proved, and what's only tested
The proofs take for granted that the processor rounds and overflows as IEEE 754 requires, which is
only tested. proved.stet states the rules, or says where in src/ they are. Here "the functions" are
`exp`, `ln`, `pow`, `sin_cos`, `atan2` and `wrap_angle`.

**These are proved** for every double-double and quad-double:
- Unless a number is NaN, its words are finite, descend in size and don't overlap.
- A sum, a difference or a product is either NaN or within its bound, however much cancels.
  Underflow can add 2^-1070 to a product's error.
- Each question with no real answer that's listed under "Out of range" gives NaN, and so does the
  exponential of 710 or more. Arithmetic and the functions give NaN if they're given one.
- A number to the power 0.5 has the same words as its square root.
- An angle from `atan2` or `wrap_angle` is either NaN or from `-pi` to `pi`, and `wrap_angle` leaves
  an angle in that range as it is.
- `<`, `>`, `smaller`, `larger`, `limit` and `sign` go by the numbers' exact values.
- The four operations, `sqrt`, `neg` and `abs` never panic. Nor does making a number from doubles,
  from an integer or from the other size.
- Arithmetic and the functions never allocate. Printing does allocate.

**These are proved** at all three precisions:
- `smaller`, `larger` and `limit` return one of the numbers that they were given. They and `sign`
  give NaN just when they're given one, and never allocate.
- Each lane of a batch gets the words that it would alone, or both get NaN. A batch's arithmetic
  never allocates.

**These are proved** for plain doubles:
- `two_sum` loses nothing unless its sum overflows, and `two_product` loses nothing unless its
  product overflows or is below 2^-968. Neither one panics or allocates.
- `wrap_angle` gives NaN or an angle from `-pi` to `pi`, and leaves such an angle as it is. It never
  allocates, and nor do `exp`, `ln`, `pow` and `atan2`.

**Everything else is only tested.** That includes:
- The bounds on division, square root and the functions, and the answers that they give exactly. The
  bounds were worked out by hand, and are tested against exact big-integer arithmetic, on inputs that
  tie, cancel, underflow and overflow.
- That a real answer of up to 2^1023 doesn't come out as NaN, and that an overflow in a quotient, a
  power or an exponential always does.
- That the other calls don't panic. `parse` and the reduction of an angle check their words on every
  call, and would panic rather than return words that overlap.
- Decimal conversion, `pi`, `==`, the values that `neg`, `abs` and the other conversions give, and
  which of two equal limits is returned.
- That the tuned code gives the same words and text as plain versions of itself. That leaves out a
  zero's sign, and the sine and cosine of an angle below 1e-30.
- The speed.
- The pendulum, which is judged by its energy, by the period of a small swing, and by changing its
  steps, over hundreds of releases.

The package has only been run on x86-64 with fused multiply-add. It builds for ARM, Wasm and
JavaScript too. The rules about allocation are checked in this package's own native build, and not
in an importer's.

## The folders
| Folder | What it holds |
|-|-|
| The top | multidouble.stet is what users import, and proved.stet states what's proved. NOTES.md has the rules that must always hold, and the finer points. |
| src/ | It holds the code, and the tests of a few inner parts. |
| proofs/ | It holds the reasons for what's proved. `stet prove` checks them. |
| tests/ | It holds the tests that `stet test` runs. tests/plain has the plain versions. |
| test/ | It holds scripts that try built programs, for speed, real vector instructions and the pendulum. `stet test --scripts` runs them too. |
| slow/ | It holds a script that tries thousands of releases, which is built and run by hand. |
| bench/ | It holds the two benchmarks. Build them with `stet build`. |
| examples/ | It holds the pendulum, with its own tests. |
