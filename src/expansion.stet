// The normal form of a number's words, and the slow, exact way of getting any sum into it.
//
// In normal form, the first word is the double that's nearest to the whole number, the second is
// the one that's nearest to what's left, and so on, with ties going to even. So each word is at
// most half a unit in the last place of the one before, and a number has only one normal form.

import ../proofs/expansions { are_finite, are_stacked, is_under, sum_of_first }
import ../proofs/ieee { is_ieee, value }
import ../proofs/leading_words { are_leading }
import ../proofs/multiples
import ../proofs/normal_form { is_normal_form, is_within, total }
import ../proofs/rounding { rounded }
import ./error_free { ordered_two_sum, two_sum }

pub const just_over_one = 1.0000000000000002
pub const just_under_one = 0.9999999999999999

// Whether the words are finite and in normal form.
pub inline fn is_normal<n>(words: [F64; n]) -> Bool {
  require n >= 2

  for i in 0..n - 2 {
    if not is_nearest(words[i], words[i + 1], words[i + 2]) { return false }
  }

  words[n - 2] + words[n - 1] == words[n - 2] and words[0].is_finite()
}

// A quicker test, which also refuses a word that's just halfway to the next double before it.
pub inline fn is_clearly_normal(words: [F64; 4]) -> Bool {
  // The subtraction is there to refuse an infinity.
  words[1].mul_add(just_over_one, words[0]) - words[0] == 0.0
    and is_short_of_halfway(words[1], words[2])
    and is_short_of_halfway(words[2], words[3])
}

// Whether `next` reaches less than halfway from `word` to another double.
pub inline fn is_short_of_halfway(word: F64, next: F64) -> Bool {
  next.mul_add(just_over_one, word) == word
}

// Whether `word` is the double that's nearest to `word + next + after`, where `after` is too small
// to change `next`. So `after` only matters if `next` reaches just halfway to another double.
pub inline fn is_nearest(word: F64, next: F64, after: F64) -> Bool {
  if is_short_of_halfway(word, next) { return true }
  if after == 0.0 { return word + next == word }
  if (after < 0.0) != (next < 0.0) { return next.mul_add(just_under_one, word) == word }
  word + next == word and not is_halfway(word, next)
}

// Whether `error`, which rounding to `word` left out, is exactly half the way to the next double.
pub inline fn is_halfway(word: F64, error: F64) -> Bool {
  (word + 2.0 * error) - word == 2.0 * error
}

// Adds up the terms exactly, and returns the first n words of the sum's normal form. The terms may
// overlap or cancel. If one isn't finite, or a running total overflows, all the words are NaN.
pub fn round_sum<n, count>(terms: [F64; count]) -> [F64; n] {
  require n >= 2
  claim if is_ieee() and not result[0].is_nan() {
    are_finite(terms, count)
      and is_normal_form(result)
      and is_within(total(result, 0), sum_of_first(terms, count), 53 * n - 1)
  }

  var sum = Expansion<count> { parts: [0.0; count], size: 0 }
  for i, term in terms {
    invariant if is_ieee() and sum.is_finite() {
      are_finite(terms, i) and sum.is_sound() and sum.total() == sum_of_first(terms, i)
    }

    sum.add(term)
  }

  if not sum.parts[..sum.size].all(part => part.is_finite()) { return [F64.nan(); n] }

  spec exact = sum.total()
  spec var rests: List<Int> = [exact]
  var words = [0.0; n]
  for i in 0..n {
    invariant rests.size == i + 1 and rests[0] == exact
    invariant if is_ieee() and are_finite(words, i) {
      sum.is_sound() and rests[i] == sum.total() and are_leading(words, rests, i)
    }

    proof if sum.is_finite() { expansions.sum_is_whole(sum.parts, sum.size) }
    words[i] = sum.remove_nearest()
    spec rests = rests + [sum.total()]
  }

  // Dropping the rest can leave the last word at a tie, which has to go to even.
  spec leading = words
  (words[n - 2], words[n - 1]) = ordered_two_sum(words[n - 2], words[n - 1])
  if not words.all(word => word.is_finite()) { return [F64.nan(); n] }

  proof if is_ieee() { leading_words.settle_last_two(leading, rests, words) }
  words
}

// An exact sum, after Shewchuk. Its parts rise in size, none is zero, and no two have a bit in the
// same place.
type Expansion<capacity> { parts: [F64; capacity], size: Size } where size <= capacity

spec fn Expansion.is_finite(self) -> Bool { are_finite(@parts, @size) }
spec fn Expansion.is_sound(self) -> Bool { @is_finite() and are_stacked(@parts, @size) }
spec fn Expansion.total(self) -> Int { sum_of_first(@parts, @size) }

fn Expansion.add(edit self, term: F64) {
  require @size < capacity
  claim @size <= old @size + 1

  // An overflow stays in the parts, and without one nothing is lost.
  claim if is_ieee() and @is_finite() { (old self).is_finite() and term.is_finite() }
  claim if is_ieee() and @is_finite() and (old self).is_sound() {
    @is_sound() and @total() == (old self).total() + value(term)
  }

  spec was = @parts
  var carry = term, kept = 0
  for i in 0..@size {
    spec is_intact = is_ieee() and carry.is_finite() and are_finite(@parts, kept)

    invariant 0 <= kept <= i and every j in i..@size { identical(@parts[j], was[j]) }
    invariant if is_intact { term.is_finite() and are_finite(was, i) }
    invariant if is_intact and (old self).is_sound() {
      are_stacked(@parts, kept)
        and sum_of_first(@parts, kept) + value(carry) == sum_of_first(was, i) + value(term)
        and (kept == 0 or is_under(@parts[kept - 1], carry))
        and (kept == 0 or i == @size or is_under(@parts[kept - 1], was[i]))
    }

    spec before = @parts
    (sum, error) = two_sum(carry, @parts[i])
    proof if is_ieee() and error.is_finite() { expansions.carry_step(carry, @parts, kept, i) }
    carry = sum
    @parts[kept] = error
    proof expansions.same_first(before, @parts, kept)
    kept += Int(error != 0.0)
  }

  spec before = @parts
  @parts[kept] = carry
  proof expansions.same_first(before, @parts, kept)
  proof if carry.is_finite() { ieee.signs(carry) }
  @size = kept + Int(carry != 0.0)
}

// Returns the double that's nearest to the sum, and takes it away from the sum.
fn Expansion.remove_nearest(edit self) -> F64 {
  claim if is_ieee() and (old self).is_sound() and result.is_finite() {
    value(result) == rounded((old self).total())
      and @is_sound()
      and @total() == (old self).total() - value(result)
  }

  spec is_exact = is_ieee() and (old self).is_sound()
  proof ieee.signs(0.0)
  proof if @size > 0 {
    multiples.divides_itself(expansions.ceiling(value(@parts[@size - 1])))
  }

  var nearest = 0.0
  while @size > 0 {
    invariant identical(@parts, old @parts) and @size <= old @size
    invariant if is_exact {
      nearest.is_finite()
        and value(nearest) + @total() == (old self).total()
        and (@size == 0 or is_under(@parts[@size - 1], nearest))
    }

    top = @size - 1
    (sum, error) = ordered_two_sum(nearest, @parts[top])
    proof if is_exact and (sum.is_finite() or error == 0.0) {
      expansions.taking_step(nearest, @parts, top)
    }

    if error != 0.0 {
      // The lower parts are too small to matter, except that they break a tie.
      is_past_tie = top > 0 and (@parts[top - 1] < 0.0) == (error < 0.0) and is_halfway(sum, error)
      @parts[top] = if is_past_tie { -error } else { error }
      proof expansions.same_first(old @parts, @parts, top)
      return if is_past_tie { sum + 2.0 * error } else { sum }
    }

    nearest = sum
    @size = top
  }

  proof if is_exact { ieee.has_a_value(nearest) }
  nearest
}
