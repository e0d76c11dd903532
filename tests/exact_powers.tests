// Exponentials and logarithms, the slow way. It shares no formula or table with the package.

import big { Integer }
import ./exact { Exact }
import ./exact_circle { over }

const bits = 360

// To about 300 significant bits. Any x beyond 2048 either way counts as 2048, whose answer is
// already far out of a double's range.
pub fn exp(x: Exact) -> Exact {
  limit = Exact.whole(2048)
  if not x.abs().is_at_most(limit) { return exp(limit.mul(Exact.whole(x.mantissa.sign()))) }

  // Taylor's series for x / 2^20, which is then squared 20 times.
  small = x.in_units(20 - bits)
  var term = Integer.from_int(1).shl(bits), total = Integer.from_int(0), degree = 0
  while not term.is_zero() {
    total = total.add(term)
    degree += 1
    term = over(term.mul(small).shr(bits), degree)
  }

  var answer = Exact { mantissa: total, exponent: -bits }
  for _ in 0..20 { answer = shortened(answer.mul(answer)) }
  answer
}

// The place above a number's highest bit.
fn top(x: Exact) -> Int { x.exponent + x.mantissa.magnitude.bit_length() }

fn shortened(x: Exact) -> Exact {
  Exact { mantissa: x.in_units(top(x) - bits), exponent: top(x) - bits }
}
