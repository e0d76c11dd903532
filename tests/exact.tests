// The slow big-integer arithmetic that results are judged by. It calls nothing of the package's.

import big { Integer, Nat }

// The number mantissa * 2^exponent. Sums and products of these are never rounded.
pub data Exact { mantissa: Integer, exponent: Int }

pub fn Exact.whole(n: Int) -> Exact { Exact { mantissa: Integer.from_int(n), exponent: 0 } }

pub fn Exact.power_of_two(exponent: Int) -> Exact { Exact.whole(1).scaled(exponent) }

pub fn Exact.of_float(x: F64) -> Exact {
  if not x.is_finite() { panic("{x} has no exact value") }
  if x == 0.0 { return Exact.whole(0) }

  field = Int((x.bits() >> 52) & 0x7ff)
  fraction = Int(x.bits() & 0xf_ffff_ffff_ffff)
  size = if field == 0 { fraction } else { fraction + (1 << 52) }
  Exact.whole(if x < 0.0 { -size } else { size }).scaled(max(field, 1) - 1075)
}

pub fn Exact.sum_of(words: [F64]) -> Exact {
  var total = Exact.whole(0)
  for word in words { total = total.add(Exact.of_float(word)) }
  total
}

pub fn Exact.scaled(self, power: Int) -> Exact { Exact { ..self, exponent: @exponent + power } }

pub fn Exact.neg(self) -> Exact { Exact { ..self, mantissa: @mantissa.neg() } }

pub fn Exact.abs(self) -> Exact { Exact { ..self, mantissa: @mantissa.abs() } }

pub fn Exact.add(self, other: Exact) -> Exact {
  exponent = min(@exponent, other.exponent)
  Exact { mantissa: @in_units(exponent).add(other.in_units(exponent)), exponent }
}

pub fn Exact.sub(self, other: Exact) -> Exact { @add(other.neg()) }

pub fn Exact.mul(self, other: Exact) -> Exact {
  Exact { mantissa: @mantissa.mul(other.mantissa), exponent: @exponent + other.exponent }
}

// Returns -1, 0 or 1.
pub fn Exact.compare(self, other: Exact) -> Int { @sub(other).mantissa.sign() }

pub fn Exact.equals(self, other: Exact) -> Bool { @compare(other) == 0 }

pub fn Exact.is_at_most(self, other: Exact) -> Bool { @compare(other) <= 0 }

// How many times 2^exponent goes into the number, rounded down.
pub fn Exact.in_units(self, exponent: Int) -> Integer {
  shift = @exponent - exponent
  if shift >= 0 { @mantissa.shl(shift) } else { @mantissa.shr(-shift) }
}

// The double that's nearest to the number, with a tie going to even.
pub fn Exact.nearest_float(self) -> F64 {
  denominator = Integer.from_int(1).shl(max(-@exponent, 0))
  @mantissa.shl(max(@exponent, 0)).divide_to_float(denominator) else panic("it's beyond any double")
}

// The first n words of the number, each being the double that's nearest to what's left.
pub fn Exact.leading_words(self, n: Size) -> List<F64> {
  var words = List<F64>()
  for _ in 0..n { words.push(@sub(Exact.sum_of(words)).nearest_float()) }
  words
}

pub fn is_in_normal_form(words: [F64]) -> Bool {
  Exact.sum_of(words).leading_words(words.size) == words
}

// The spec's own rule: no word is more than half a unit in the last place of the one before.
pub fn descend_without_overlap(words: [F64]) -> Bool {
  for i in 1..words.size {
    if words[i] == 0.0 { continue }
    if words[i - 1] == 0.0 { return false }
    last_place = Exact.power_of_two(Exact.of_float(words[i - 1]).exponent)
    if not Exact.of_float(words[i]).abs().scaled(1).is_at_most(last_place) { return false }
  }

  true
}

test "exact arithmetic agrees with sums that are done by hand" {
  expect Exact.of_float(-0.375).equals(Exact.whole(-3).scaled(-3))
  expect Exact.of_float(5e-324).equals(Exact.power_of_two(-1074))
  expect Exact.sum_of([1e20, 3.0, -1e20]).mul(Exact.of_float(0.5)).equals(Exact.of_float(1.5))
  expect Exact.sum_of([0.1, 0.2]).compare(Exact.of_float(0.3)) == 1
}
