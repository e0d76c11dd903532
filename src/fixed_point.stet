// A number's size in binary, with each bit at a fixed place. It's the exact step between a number's
// words and its digits. Only the limbs that are in use are worked on.

import ./expansion
import ./places { Places, chunk_limit, chunk_size, point }

// The index of the units' limb. The 1,088 bits on each side of the point are enough for any double.
const units = 17
const limb_count = 2 * units
const fraction_bits = 64 * units

// The place of the smallest double, 2^-1074.
const least_place = fraction_bits - 1074

type LimbIndex = Int where 0 <= it <= limb_count

// The limbs rise in value, and are zero outside low..high.
type Fixed {
  limbs: [u64; limb_count] = [0; limb_count],
  low: LimbIndex = units,
  high: LimbIndex = units,
}

// Writes the size of a number that isn't NaN into new places. It may stop once it has more than
// `count` significant digits.
pub fn write_places(words: [F64], count: Size, edit out: Places) {
  var size = Fixed {}
  for word in words {
    if word != 0.0 { size.add(word.bits() ^ (words[0].bits() & (1 << 63))) }
  }

  while size.high > units {
    out.start -= chunk_size
    out.set_chunk(out.start, size.divide(units, size.high, 0))
    size.high -= Int(size.limbs[size.high - 1] == 0)
  }

  out.trim_start()
  while size.low < units and size.limbs[size.low] == 0 { size.low += 1 }
  while size.low < units and out.end - out.start <= count {
    out.set_chunk(out.end, size.multiply(size.low, units, 0))
    size.low += Int(size.limbs[size.low] == 0)
    out.end += chunk_size
    if out.end - out.start == chunk_size { out.trim_start() }
  }

  out.has_more = size.low < units
}

// The first n words of a number that's above zero in size and below 10^309, in normal form. Returns
// none if it's too large for them.
pub fn read_places<n>(size: Places, is_negative: Bool) -> [F64; n]? {
  require n >= 2

  // A limb for each word and one to spare are enough, unless there's a long gap between words.
  first_limb = (fraction_bits + (point - size.start) * 3322 / 1000) / 64
  sign = F64(1 - 2 * Int(is_negative))
  words = leading_words<n>(size, sign, max(first_limb - n - 1, 0))
    else leading_words<n>(size, sign, 0)
    else panic("the lowest limb is below every double")

  if expansion.is_normal(words) { return words }

  // What's left over broke a tie, and now that it's dropped, the tie has to go to even.
  normal = expansion.round_sum<n, n>(words)
  if normal[0].is_nan() { none } else { normal }
}

// Each word is the double that's nearest to what's left. Returns none if that depends on the limbs
// below `lowest`.
fn leading_words<n>(size: Places, sign: F64, lowest: Size) -> [F64; n]? {
  var rest = Fixed {}
  is_exact = rest.read_fraction(size, min(lowest, units - 1))
  rest.read_whole(size)

  // One bit stands for all that was left out. It rounds the same way if it's two below a word.
  finest_place = if is_exact { 0 } else { 64 * rest.low + 2 }
  if not is_exact { rest.limbs[rest.low] |= 1 }
  while rest.limbs[rest.low] == 0 { rest.low += 1 }

  var words = [0.0; n], rest_sign = sign
  for i in 0..n {
    while rest.high > rest.low and rest.limbs[rest.high - 1] == 0 { rest.high -= 1 }
    if rest.high == rest.low { break }

    place = max(64 * (rest.high - 1) + rest.limbs[rest.high - 1].bit_width() - 53, least_place)
    if place < finest_place { return none }
    (mantissa, is_upward) = rest.round_off(place)
    words[i] = rest_sign * F64(mantissa).ldexp(place - fraction_bits)
    rest_sign *= F64(1 - 2 * Int(is_upward))
  }

  words
}

// Takes the chunks from last to first, and only starts another limb while there's a remainder. So
// exact text needs no more limbs than its words fill. Returns whether nothing was left out.
inline fn Fixed.read_fraction(edit self, size: Places, lowest: LimbIndex) -> Bool {
  var lost = u64(size.has_more)
  for chunk in reverse 0..(size.end - point).ceil_div(chunk_size) {
    var remainder = @divide(@low, units, size.chunk_at(point + chunk * chunk_size))
    while remainder != 0 and @low > lowest {
      @low -= 1
      (@limbs[@low], remainder) = remainder.div_wide(0, chunk_limit)
    }

    lost |= remainder
  }

  if lost != 0 { @low = lowest }
  lost == 0
}

inline fn Fixed.read_whole(edit self, size: Places) {
  for chunk in size.start / chunk_size..point / chunk_size {
    carry = @multiply(units, @high, size.chunk_at(chunk * chunk_size))
    if carry != 0 {
      @limbs[@high] = carry
      @high += 1
    }
  }
}

// Rounds to a multiple of the bit at `place`, with a tie going to even, and keeps just the size of
// the error. Returns which multiple, and whether it's the one above. The low limb mustn't be zero.
inline fn Fixed.round_off(edit self, place: Int) -> (Int, Bool) {
  at = (place - 1) / 64
  shift = (place - 1) % 64
  halves = (@limbs[at] >> shift) | ((@limbs[at + 1] << 1) << (63 - shift))
  is_past_half = 64 * @low + @limbs[@low].trailing_zeros() < place - 1
  up = halves & (u64(is_past_half) | (halves >> 1)) & 1

  // Rounding up leaves the two's complement of the low bits.
  if at >= @low {
    for i in @low..=at { @limbs[i] ^= 0 -% up }
    @limbs[@low] += up
    @limbs[at] &= u64.max_value() >> (63 - shift)
  }

  @limbs[at + 1] = 0
  @high = at + 1
  (Int((halves >> 1) + up), up == 1)
}

// Adds the double that has these bits. The total can't be negative, or outgrow the first one's
// limbs.
inline fn Fixed.add(edit self, bits: u64) {
  field = Int((bits >> 52) & 0x7ff)
  mantissa = Int(bits & 0xf_ffff_ffff_ffff) + (Int(field != 0) << 52)
  place = least_place + max(field, 1) - 1
  first = place / 64
  (@low, @high) = (min(@low, first), max(@high, first + 2))

  var carry = i128(mantissa * (1 - 2 * Int(bits >> 63))) * (u64(1) << (place % 64)), at = first
  while at < first + 2 or carry != 0 {
    carry += @limbs[at]
    @limbs[at] = u64.wrap(carry)
    carry >>= 64
    at += 1
  }
}

// Multiplies some limbs by 10^16, and adds a chunk. Returns the chunk that's carried out of them.
inline fn Fixed.multiply(edit self, from: LimbIndex, to: LimbIndex, chunk: u64) -> u64 {
  var carry = chunk
  for i in from..to {
    product = i128(@limbs[i]) * chunk_limit + carry
    (@limbs[i], carry) = (u64.wrap(product), u64(product >> 64))
  }

  carry
}

// Puts a chunk above some limbs, and divides them by 10^16. Returns the remainder.
inline fn Fixed.divide(edit self, from: LimbIndex, to: LimbIndex, chunk: u64) -> u64 {
  var remainder = chunk
  for i in reverse from..to {
    (@limbs[i], remainder) = remainder.div_wide(@limbs[i], chunk_limit)
  }

  remainder
}
