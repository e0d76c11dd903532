// Comparing two numbers word by word is the same as comparing their exact values.

import ./ieee { compares, signs, value }
import ./normal_form { is_normal_form, total, word_follows }
import ./rounding { keeps_order }

// Rounding keeps order, so words that differ are in the order of the sums that they start.
proof fn word_decides(a: [F64], b: [F64], i: Int) {
  require is_normal_form(a), is_normal_form(b), 0 <= i < a.size, a.size == b.size
  claim if a[i] < b[i] { total(a, i) < total(b, i) }
  claim if a[i] > b[i] { total(a, i) > total(b, i) }
  claim if a[i] == b[i] {
    total(a, i) - total(b, i) == total(a, i + 1) - total(b, i + 1)
  }

  claim a[i].is_finite() and b[i].is_finite()

  compares(a[i], b[i])
  keeps_order(min(total(a, i), total(b, i)), max(total(a, i), total(b, i)))
}

pub proof fn two_words_compare(a: [F64; 2], b: [F64; 2]) {
  require is_normal_form(a), is_normal_form(b)
  claim (a < b) == (total(a, 0) < total(b, 0))

  word_decides(a, b, 0)
  word_decides(a, b, 1)  // This one decides if the first words are equal.
}

pub proof fn four_words_compare(a: [F64; 4], b: [F64; 4]) {
  require is_normal_form(a), is_normal_form(b)
  claim (a < b) == (total(a, 0) < total(b, 0))

  word_decides(a, b, 0)
  word_decides(a, b, 1)
  word_decides(a, b, 2)
  word_decides(a, b, 3)
}

// Each word has the sign of the sum that it starts, since only zeros follow a zero.
pub proof fn word_has_sign(words: [F64], i: Int) {
  require is_normal_form(words), 0 <= i < words.size
  decreases words.size - i
  claim (words[i] < 0.0) == (total(words, i) < 0) and (words[i] > 0.0) == (total(words, i) > 0)

  signs(words[i])
  keeps_order(min(total(words, i), 0), max(total(words, i), 0))
  if i + 1 < words.size {
    word_follows(words, i + 1)
    signs(words[i + 1])
    word_has_sign(words, i + 1)
  }
}
