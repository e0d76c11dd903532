// Why the first few words of a sum's normal form are in normal form themselves, once the last two
// have been added again.

import ../src/error_free { ordered_two_sum }
import ./gaps {
  gap, half_gap, have_one_sign, neighbor, nothing_within_gap, rounds_closely, rounds_within_gap,
  toward,
}
import ./ieee { has_a_value, is_ieee, value }
import ./lossless { ordered_sum_is_exact }
import ./multiples { divides, size }
import ./normal_form { is_normal_form, is_within, next_is_small, total }
import ./rounding { least, rounded, whole_leasts }

// Whether each of the first `count` words is the double that's nearest to its item of `rests`, and
// leaves the next item.
pub spec fn are_leading(words: [F64], rests: [Int], count: Int) -> Bool {
  count <= words.size and rests.size == count + 1 and every i in 0..count {
    words[i].is_finite()
      and divides(least(), rests[i])
      and value(words[i]) == rounded(rests[i])
      and rests[i + 1] == rests[i] - value(words[i])
  }
}

// Whether `kept` is on the same side of `word` as `rest` is, and at most halfway to the next
// double.
spec fn leans_alike(word: Int, rest: Int, kept: Int) -> Bool {
  have_one_sign(kept, rest) and 2 * size(kept) <= gap(word, rest)
}

// The next word can only be just halfway if what's kept after it leads back.
proof fn one_word(word: F64, next: F64, rest: Int, kept: Int) {
  spec (w, n) = (value(word), value(next))

  require word.is_finite(), next.is_finite(), divides(least(), rest)
  require rounded(w + rest) == w, n == rounded(rest), leans_alike(n, rest - n, kept)

  claim leans_alike(w, rest, n + kept) and rounded(w + n + kept) == w

  has_a_value(word)
  has_a_value(next)
  rounds_closely(rest)
  if rest != n {
    half = toward(rest, gap(w, rest) / 2)
    half_gap(w, rest)
    next_is_small(w, rest)
    nothing_within_gap(n, half)
    neighbor(n, rest - n)
    whole_leasts(n)
    rounds_within_gap(w, n + kept)
  } else {
    rounds_within_gap(w, rest)
  }
}

proof fn from_word(words: [F64], rests: [Int], i: Int) {
  require are_leading(words, rests, words.size), 0 <= i < words.size - 1
  decreases words.size - i
  claim leans_alike(value(words[i]), rests[i + 1], total(words, i + 1))
  claim i == words.size - 2 or rounded(total(words, i)) == value(words[i])

  if i == words.size - 2 {
    has_a_value(words[i])
    rounds_closely(rests[i + 1])
    next_is_small(value(words[i]), rests[i + 1])
  } else {
    from_word(words, rests, i + 1)
    one_word(words[i], words[i + 1], rests[i + 1], total(words, i + 2))
  }
}

proof fn same_total(a: [F64], b: [F64], from: Int, to: Int) {
  require 0 <= from <= to <= a.size, a.size == b.size, total(a, to) == total(b, to)
  require every i in 0..to { identical(a[i], b[i]) }
  decreases to - from
  claim total(a, from) == total(b, from)

  if from < to { same_total(a, b, from + 1, to) }
}

proof fn all_but_the_last_rest(words: [F64], rests: [Int], i: Int) {
  require are_leading(words, rests, words.size), 0 <= i <= words.size
  decreases words.size - i
  claim total(words, i) == rests[i] - rests[words.size]

  if i < words.size { all_but_the_last_rest(words, rests, i + 1) }
}

proof fn words_fall(words: [F64], rests: [Int], i: Int) {
  require are_leading(words, rests, words.size), 0 <= i < words.size
  claim (1 << (53 * i)) * size(value(words[i])) <= size(value(words[0]))

  if i > 0 {
    words_fall(words, rests, i - 1)
    has_a_value(words[i - 1])
    next_is_small(value(words[i - 1]), rests[i])
    mul_monotonic((1 << 53) * size(value(words[i])), size(value(words[i - 1])), 1 << (53 * (i - 1)))
  }
}

proof fn little_is_dropped(words: [F64], rests: [Int]) {
  require words.size >= 1, are_leading(words, rests, words.size)
  claim is_within(total(words, 0), rests[0], 53 * words.size - 1)

  last = words.size - 1
  all_but_the_last_rest(words, rests, 0)
  words_fall(words, rests, last)
  rounds_closely(rests[0])
  rounds_closely(rests[last])
  mul_monotonic((1 << 53) * size(rests[last + 1]), size(value(words[last])), 1 << (53 * last))
}

pub proof fn settle_last_two(words: [F64], rests: [Int], settled: [F64]) {
  spec last = words.size - 1

  require is_ieee(), words.size >= 2, settled.size == words.size
  require are_leading(words, rests, words.size)
  require every i in 0..last - 1 { identical(settled[i], words[i]) }
  require identical(
    (settled[last - 1], settled[last]),
    ordered_two_sum(words[last - 1], words[last]),
  )
  require settled[last].is_finite()

  claim is_normal_form(settled) and is_within(total(settled, 0), rests[0], 53 * words.size - 1)

  has_a_value(words[last - 1])
  next_is_small(value(words[last - 1]), rests[last])
  ordered_sum_is_exact(words[last - 1], words[last])
  has_a_value(settled[last])
  prove total(words, last) == value(words[last]) and total(settled, last) == value(settled[last])
  prove every i in 0..last - 1 { value(settled[i]) == rounded(total(settled, i)) } by {
    same_total(settled, words, i, last - 1)
    from_word(words, rests, i)
  }

  same_total(settled, words, 0, last - 1)
  little_is_dropped(words, rests)
}
