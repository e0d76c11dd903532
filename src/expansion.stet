// The normal form of a number's words, and the slow, exact way of getting any sum into it.
//
// In normal form, the first word is the double that's nearest to the whole number, the second is
// the one that's nearest to what's left, and so on, with ties going to even. So each word is at
// most half a unit in the last place of the one before, and a number has only one normal form.

import ./error_free { ordered_two_sum, two_sum }

pub const just_over_one = 1.0000000000000002
pub const just_under_one = 0.9999999999999999

// Whether the words are finite and in normal form.
pub inline fn is_normal<n>(words: [F64; n]) -> Bool {
  require n >= 2

  for i in 0..n - 2 {
    if not is_nearest(words[i], words[i + 1], words[i + 2]) { return false }
  }

  words[n - 2] + words[n - 1] == words[n - 2] and words[0].is_finite()
}

// A quicker test, which also refuses a word that's just halfway to the next double before it.
pub inline fn is_clearly_normal(words: [F64; 4]) -> Bool {
  // The subtraction is there to refuse an infinity.
  words[1].mul_add(just_over_one, words[0]) - words[0] == 0.0
    and is_short_of_halfway(words[1], words[2])
    and is_short_of_halfway(words[2], words[3])
}

// Whether `next` reaches less than halfway from `word` to another double.
pub inline fn is_short_of_halfway(word: F64, next: F64) -> Bool {
  next.mul_add(just_over_one, word) == word
}

// Whether `word` is the double that's nearest to `word + next + after`, where `after` is too small
// to change `next`. So `after` only matters if `next` reaches just halfway to another double.
pub inline fn is_nearest(word: F64, next: F64, after: F64) -> Bool {
  if is_short_of_halfway(word, next) { return true }
  if after == 0.0 { return word + next == word }
  if (after < 0.0) != (next < 0.0) { return next.mul_add(just_under_one, word) == word }
  word + next == word and not is_halfway(word, next)
}

// Whether `error`, which rounding to `word` left out, is exactly half the way to the next double.
pub inline fn is_halfway(word: F64, error: F64) -> Bool {
  (word + 2.0 * error) - word == 2.0 * error
}

// Adds up the terms exactly, and returns the first n words of the sum's normal form. The terms may
// overlap or cancel. If one isn't finite, or a running total overflows, all the words are NaN.
pub fn round_sum<n, count>(terms: [F64; count]) -> [F64; n] {
  require n >= 2

  var sum = Expansion<count> { parts: [0.0; count], size: 0 }
  for term in terms { sum.add(term) }

  var words = [0.0; n]
  for i in 0..n { words[i] = sum.remove_nearest() }

  // Dropping the rest can leave the last word at a tie, which has to go to even.
  (words[n - 2], words[n - 1]) = ordered_two_sum(words[n - 2], words[n - 1])
  if words.all(word => word.is_finite()) { words } else { [F64.nan(); n] }
}

// An exact sum, after Shewchuk. Its parts rise in size, none is zero, and no two have a bit in the
// same place.
type Expansion<capacity> { parts: [F64; capacity], size: Size } where size <= capacity

fn Expansion.add(edit self, term: F64) {
  require @size < capacity
  claim @size <= old @size + 1

  var carry = term, kept = 0
  for i in 0..@size {
    (sum, error) = two_sum(carry, @parts[i])
    carry = sum
    @parts[kept] = error
    kept += Int(error != 0.0)
  }

  @parts[kept] = carry
  @size = kept + Int(carry != 0.0)
}

// Returns the double that's nearest to the sum, and takes it away from the sum.
fn Expansion.remove_nearest(edit self) -> F64 {
  var nearest = 0.0
  while @size > 0 {
    top = @size - 1
    (sum, error) = ordered_two_sum(nearest, @parts[top])
    if error != 0.0 {
      // The lower parts are too small to matter, except that they break a tie.
      is_past_tie = top > 0 and (@parts[top - 1] < 0.0) == (error < 0.0) and is_halfway(sum, error)
      @parts[top] = if is_past_tie { -error } else { error }
      return if is_past_tie { sum + 2.0 * error } else { sum }
    }

    nearest = sum
    @size = top
  }

  nearest
}
