// A number's size in decimal, with each digit at a fixed place. There's room for all the digits of
// any sum of doubles, so decimal conversion needs no big integers.

// Digits are converted to and from binary this many at a time.
pub const chunk_size = 16
pub const chunk_limit: u64 = 10_000_000_000_000_000

// The index of the tenths. Every double is below 10^309.
pub const point = 20 * chunk_size

// Every point where rounding changes direction is a multiple of 2^-1075, which has 1,075 places.
// Later digits only matter by not all being zero.
pub const place_count = point + 68 * chunk_size

pub type Place = Int where 0 <= it <= place_count

pub data Places {
  // These are ASCII, and all '0' outside start..end.
  digits: [u8; place_count] = ['0'; place_count],
  start: Place = point,
  end: Place = point,
  // Whether digits that aren't all zero were left out after `end`.
  has_more: Bool = false,
}

const eight_zeros: u64 = 0x3030_3030_3030_3030

pub inline fn Places.chunk_at(self, at: Place) -> u64 {
  from_digits(@digits.load_le64(at)) * 100_000_000 + from_digits(@digits.load_le64(at + 8))
}

pub inline fn Places.set_chunk(edit self, at: Place, chunk: u64) {
  require chunk < chunk_limit

  @digits.store_le64(at, to_digits(chunk / 100_000_000))
  @digits.store_le64(at + 8, to_digits(chunk % 100_000_000))
}

// Joins eight digits into four pairs, two fours and then one number. Each product does all its
// joins at once, and what wraps is never kept.
inline fn from_digits(ascii: u64) -> u64 {
  pairs = (((ascii & 0x0f0f_0f0f_0f0f_0f0f) *% ((10 << 8) + 1)) >> 8) & 0x00ff_00ff_00ff_00ff
  fours = ((pairs *% ((100 << 16) + 1)) >> 16) & 0x0000_ffff_0000_ffff
  (fours *% ((10_000 << 32) + 1)) >> 32
}

// The reverse, where a product and a shift divide all the parts at once.
inline fn to_digits(number: u64) -> u64 {
  require number < 100_000_000

  fours = (number / 10_000) | ((number % 10_000) << 32)
  hundreds = ((fours * 10_486) >> 20) & 0x0000_007f_0000_007f
  pairs = hundreds | ((fours - 100 * hundreds) << 16)
  tens = ((pairs * 103) >> 10) & 0x000f_000f_000f_000f
  tens | ((pairs - 10 * tens) << 8) | eight_zeros
}

const zero = ascii_set("0")

// Moves `start` up to the first digit that isn't zero, or to `end` if there's none.
pub fn Places.trim_start(edit self) { @start = @digits[..@end].skip(@start, zero) }

pub fn Places.trim_end(edit self) {
  while @end > @start and @digits[@end - 1] == '0' { @end -= 1 }
}
