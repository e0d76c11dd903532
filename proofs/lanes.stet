// What src/rows.stet gives in a lane that keeps its trust. Each quick answer here is none unless
// the number alone would take the formula's words as they are.

import ../src/double_words
import ../src/error_free { Order, needs_lifting }
import ../src/expansion { is_clearly_normal, is_normal }
import ../src/quad_words
import ../src/rows { Rows, has_no_quotient }

// One word alone is just a double, which has no other words to ignore when it's NaN.
pub spec fn is_nan(words: [F64]) -> Bool { words.size > 1 and words[0].is_nan() }

// Whether these could be a number's words.
pub spec fn is_number(words: [F64]) -> Bool {
  words.size == 1
    or is_nan(words)
    or (words.size == 2 and double_words.is_normal([words[0], words[1]]))
    or (words.size == 4 and is_clearly_normal([words[0], words[1], words[2], words[3]]))
    or (words.size == 4 and is_normal([words[0], words[1], words[2], words[3]]))
}

// Whether two numbers have the very same words, or are both NaN.
pub spec fn agree(a: [F64], b: [F64]) -> Bool {
  identical(a, b) or (a.size == b.size and is_nan(a) and is_nan(b))
}

pub spec fn column<size, lanes>(rows: Rows<size, lanes>, k: Int) -> [F64] {
  require 0 <= k < lanes

  if size == 1 {
    [rows[0][k]]
  } else if size == 2 {
    [rows[0][k], rows[1][k]]
  } else if size == 4 {
    [rows[0][k], rows[1][k], rows[2][k], rows[3][k]]
  } else {
    []
  }
}

pub spec fn negatives(words: [F64]) -> [F64] {
  match words {
    [w0] => [-w0]
    [w0, w1] => [-w0, -w1]
    [w0, w1, w2, w3] => [-w0, -w1, -w2, -w3]
    else => []
  }
}

pub spec fn gives(answer: [F64]?, words: [F64]) -> Bool {
  answer is some(quick) and identical(quick, words)
}

// Whether a number alone gets the quick answer, if there is one.
pub spec fn takes(words: [F64], answer: [F64]?) -> Bool { answer is none or gives(answer, words) }

pub spec fn quick_sum(a: [F64], b: [F64], order: Order) -> [F64]? {
  opaque

  claim if a.size == 1 and b.size == 1 { gives(result, [a[0] + b[0]]) }
  claim result is none or not (is_nan(a) or is_nan(b))

  if a.size == 1 and b.size == 1 { return [a[0] + b[0]] }
  if a.size == 2 and b.size == 2 {
    short = double_words.sum([a[0], a[1]], [b[0], b[1]], order)
    if double_words.is_normal(short) { return short }
  }

  if a.size == 4 and b.size == 4 {
    long = quad_words.sum([a[0], a[1], a[2], a[3]], [b[0], b[1], b[2], b[3]], order)
    if is_clearly_normal(long)
        and (order is :larger_first or quad_words.cancels_little(a[0], b[0])) {
      return long
    }
  }

  none
}

pub spec fn quick_product(a: [F64], b: [F64]) -> [F64]? {
  opaque

  claim if a.size == 1 and b.size == 1 { gives(result, [a[0] * b[0]]) }
  claim result is none or not (is_nan(a) or is_nan(b))

  if a.size == 1 and b.size == 1 { return [a[0] * b[0]] }
  if a.size == 2 and b.size == 2 {
    short = double_words.product([a[0], a[1]], [b[0], b[1]])
    if short[0].is_finite() { return short }
  }

  if a.size == 4 and b.size == 4 {
    long = quad_words.product([a[0], a[1], a[2], a[3]], [b[0], b[1], b[2], b[3]])
    if is_clearly_normal(long) { return long }
  }

  none
}

pub spec fn quick_quotient(a: [F64], b: [F64]) -> [F64]? {
  opaque

  claim if a.size == 1 and b.size == 1 { gives(result, [a[0] / b[0]]) }
  claim result is none or not (is_nan(a) or is_nan(b))

  if a.size == 1 and b.size == 1 { return [a[0] / b[0]] }
  if a.size == 2 and b.size == 2 {
    short = double_words.quotient([a[0], a[1]], [b[0], b[1]])
    if double_words.is_normal(short) and not needs_lifting(a[0]) { return short }
  }

  if a.size == 4 and b.size == 4 {
    long = quad_words.quotient([a[0], a[1], a[2], a[3]], [b[0], b[1], b[2], b[3]])
    if is_clearly_normal(long) and not needs_lifting(a[0]) { return long }
  }

  none
}

// Whether these words are the quick quotient, or else NaN where there's no quotient.
pub spec fn gives_quotient(a: [F64], b: [F64], words: [F64]) -> Bool {
  gives(quick_quotient(a, b), words)
    or (is_nan(words) and a.size > 0 and b.size > 0 and has_no_quotient(a[0], b[0]))
}
