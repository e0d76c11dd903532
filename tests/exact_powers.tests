// Exponentials and logarithms, the slow way. It shares no reduction, table or code with the
// package.

import big { Integer }
import ./exact { Exact }
import ./exact_circle { over }

const bits = 360

// To about 300 significant bits. Any x beyond 2048 either way counts as 2048, whose answer is
// already far out of a double's range.
pub fn exp(x: Exact) -> Exact {
  limit = Exact.whole(2048)
  if not x.abs().is_at_most(limit) { return exp(limit.mul(Exact.whole(x.mantissa.sign()))) }

  // Taylor's series for x / 2^20, which is then squared 20 times.
  small = x.in_units(20 - bits)
  var term = Integer.from_int(1).shl(bits), total = Integer.from_int(0), degree = 0
  while not term.is_zero() {
    total = total.add(term)
    degree += 1
    term = over(term.mul(small).shr(bits), degree)
  }

  var answer = Exact { mantissa: total, exponent: -bits }
  for _ in 0..20 { answer = shortened(answer.mul(answer)) }
  answer
}

// To about 300 significant bits, for an x above zero.
pub fn ln(x: Exact) -> Exact {
  // This leaves x from 2/3 to 4/3.
  doublings = top(x.mul(Exact.whole(3))) - 2
  near_one = x.scaled(-doublings)
  ln_2.mul(Exact.whole(doublings)).add(mercator(Exact.whole(1).sub(near_one)))
}

const ln_2 = mercator(Exact.power_of_two(-1)).neg()

// Mercator's series for ln (1 - x), which is -x (1 + x/2 + x²/3 + …).
fn mercator(x: Exact) -> Exact {
  ratio = x.in_units(-bits)
  var power = Integer.from_int(1).shl(bits), total = Integer.from_int(0), degree = 1
  while power.magnitude.bit_length() > 1 {
    total = total.add(over(power, degree))
    power = power.mul(ratio).shr(bits)
    degree += 1
  }

  x.neg().mul(Exact { mantissa: total, exponent: -bits })
}

// The place above a number's highest bit.
fn top(x: Exact) -> Int { x.exponent + x.mantissa.magnitude.bit_length() }

fn shortened(x: Exact) -> Exact {
  Exact { mantissa: x.in_units(top(x) - bits), exponent: top(x) - bits }
}
