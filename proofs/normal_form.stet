// What it means for words to be in normal form, in exact arithmetic and apart from any test of it.

import ./gaps { gap, half_gap, neighbor }
import ./ieee { compares, has_a_value, signs, value }
import ./lossless { sizes_keep_order }
import ./multiples { apart, divides, size }
import ./rounding { is_double, last_place, least, rounded, rounds_evenly }

// The exact sum of the words from this one on.
pub spec fn total(words: [F64], from: Int) -> Int {
  require from >= 0
  decreases words.size - from

  if from >= words.size { 0 } else { value(words[from]) + total(words, from + 1) }
}

// Whether each word is the double that's nearest to what the earlier ones leave.
pub spec fn is_normal_form(words: [F64]) -> Bool {
  every i in 0..words.size {
    words[i].is_finite() and value(words[i]) == rounded(total(words, i))
  }
}

// The rule in SPEC.md: after a zero come only zeros, and after any other word comes a smaller one,
// of at most half its last place.
pub spec fn descend_without_overlap(words: [F64]) -> Bool {
  every i in 1..words.size {
    words[i] == 0.0
      or (words[i].abs() < words[i - 1].abs()
        and 2 * size(value(words[i])) <= last_place(value(words[i - 1])))
  }
}

// Whether an answer's error is at most 2^-bits of the true answer.
pub spec fn is_within(answer: Int, exact: Int, bits: Size) -> Bool {
  (1 << bits) * size(answer - exact) <= size(exact)
}

pub proof fn total_is_whole(words: [F64], from: Int) {
  require from >= 0, every word in words { word.is_finite() }
  decreases words.size - from
  claim divides(least(), total(words, from))

  if from < words.size { total_is_whole(words, from + 1) }
}

// What's rounded off a word is still within half a gap once it's rounded itself.
pub proof fn next_is_small(word: Int, rest: Int) {
  require is_double(word), rounded(word + rest) == word, divides(least(), rest)
  claim 2 * size(rounded(rest)) <= gap(word, rest) <= last_place(word)
  claim rest == 0 or (1 << 53) * size(rounded(rest)) <= size(word)

  neighbor(word, rest)
  if rest != 0 {
    half_gap(word, rest)
    sizes_keep_order(rest, gap(word, rest) / 2)
  }
}

pub proof fn word_follows(words: [F64], i: Int) {
  require is_normal_form(words), 1 <= i < words.size
  claim 2 * size(value(words[i])) <= last_place(value(words[i - 1]))
  claim (1 << 53) * size(value(words[i])) <= size(value(words[i - 1]))

  has_a_value(words[i - 1])
  total_is_whole(words, i)
  next_is_small(value(words[i - 1]), total(words, i))
}

pub proof fn normal_words_descend(words: [F64]) {
  require is_normal_form(words)
  claim descend_without_overlap(words)

  prove every i in 1..words.size {
    words[i] == 0.0
      or (words[i].abs() < words[i - 1].abs()
        and 2 * size(value(words[i])) <= last_place(value(words[i - 1])))
  } by {
    word_follows(words, i)
    signs(words[i])
    signs(words[i - 1])
    compares(words[i].abs(), words[i - 1].abs())
  }
}

// The definitions, written out for four words.
pub proof fn four_words(words: [F64; 4]) {
  claim total(words, 3) == value(words[3])
  claim every i in 0..3 { total(words, i) == value(words[i]) + total(words, i + 1) }
  claim is_normal_form(words)
    == (words[0].is_finite()
      and value(words[0]) == rounded(total(words, 0))
      and words[1].is_finite()
      and value(words[1]) == rounded(total(words, 1))
      and words[2].is_finite()
      and value(words[2]) == rounded(total(words, 2))
      and words[3].is_finite()
      and value(words[3]) == rounded(total(words, 3)))
}

pub proof fn two_words(words: [F64; 2]) {
  claim total(words, 1) == value(words[1]) and total(words, 0) == value(words[0]) + value(words[1])
}

pub proof fn negated_words(words: [F64; 4]) {
  require is_normal_form(words)

  spec negative = [-words[0], -words[1], -words[2], -words[3]]
  claim is_normal_form(negative) and total(negative, 0) == -total(words, 0)

  four_words(words)
  four_words(negative)
  signs(words[0])
  signs(words[1])
  signs(words[2])
  signs(words[3])

  // Rounding treats each tail and its negative alike.
  rounds_evenly(total(words, 0))
  rounds_evenly(total(words, 1))
  rounds_evenly(total(words, 3))
}
