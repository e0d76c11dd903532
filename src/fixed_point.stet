// A number's size in binary, with each bit at a fixed place. It's the exact step between a number's
// words and its digits. Only the limbs that are in use are worked on.

import ./places { Places, chunk_limit, chunk_size, point }

// The index of the units' limb. The 1,088 bits on each side of the point are enough for any double.
const units = 17
const limb_count = 2 * units
const fraction_bits = 64 * units

// The place of the smallest double, 2^-1074.
const least_place = fraction_bits - 1074

type LimbIndex = Int where 0 <= it <= limb_count

// The limbs rise in value, and are zero outside low..high.
type Fixed {
  limbs: [u64; limb_count] = [0; limb_count],
  low: LimbIndex = units,
  high: LimbIndex = units,
}

// Writes the size of a number that isn't NaN into new places. It may stop once it has more than
// `count` significant digits.
pub fn write_places(words: [F64], count: Size, edit out: Places) {
  var size = Fixed {}
  for word in words {
    if word != 0.0 { size.add(word.bits() ^ (words[0].bits() & (1 << 63))) }
  }

  while size.high > units {
    out.start -= chunk_size
    out.set_chunk(out.start, size.divide(units, size.high, 0))
    size.high -= Int(size.limbs[size.high - 1] == 0)
  }

  out.trim_start()
  while size.low < units and size.limbs[size.low] == 0 { size.low += 1 }
  while size.low < units and out.end - out.start <= count {
    out.set_chunk(out.end, size.multiply(size.low, units, 0))
    size.low += Int(size.limbs[size.low] == 0)
    out.end += chunk_size
    if out.end - out.start == chunk_size { out.trim_start() }
  }

  out.has_more = size.low < units
}

// Adds the double that has these bits. The total can't be negative, or outgrow the first one's
// limbs.
inline fn Fixed.add(edit self, bits: u64) {
  field = Int((bits >> 52) & 0x7ff)
  mantissa = Int(bits & 0xf_ffff_ffff_ffff) + (Int(field != 0) << 52)
  place = least_place + max(field, 1) - 1
  first = place / 64
  (@low, @high) = (min(@low, first), max(@high, first + 2))

  var carry = i128(mantissa * (1 - 2 * Int(bits >> 63))) * (u64(1) << (place % 64)), at = first
  while at < first + 2 or carry != 0 {
    carry += @limbs[at]
    @limbs[at] = u64.wrap(carry)
    carry >>= 64
    at += 1
  }
}

// Multiplies some limbs by 10^16, and adds a chunk. Returns the chunk that's carried out of them.
inline fn Fixed.multiply(edit self, from: LimbIndex, to: LimbIndex, chunk: u64) -> u64 {
  var carry = chunk
  for i in from..to {
    product = i128(@limbs[i]) * chunk_limit + carry
    (@limbs[i], carry) = (u64.wrap(product), u64(product >> 64))
  }

  carry
}

// Puts a chunk above some limbs, and divides them by 10^16. Returns the remainder.
inline fn Fixed.divide(edit self, from: LimbIndex, to: LimbIndex, chunk: u64) -> u64 {
  var remainder = chunk
  for i in reverse from..to {
    (@limbs[i], remainder) = remainder.div_wide(@limbs[i], chunk_limit)
  }

  remainder
}
