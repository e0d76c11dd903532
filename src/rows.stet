// Arithmetic on several numbers side by side, for a `simd fn` to call. There's no branch for the
// rare answer that isn't in normal form. Its lane loses its trust, and has to be done again.

import ../proofs/lanes as lane_proofs { column, gives, gives_quotient, quick_product, quick_sum }
import ./double_words
import ./error_free { Order, needs_lifting }
import ./expansion { is_clearly_normal }
import ./quad_words

// Row i holds word i of each number. There are formulas for one word, two and four.
pub type Rows<size, lanes> = [[F64; lanes]; size]

// A lane's answers can be used as long as its item here isn't zero.
pub type Trust<lanes> = [u64; lanes]

pub inline fn full_trust<lanes>() -> Trust<lanes> { [1; lanes] }

// A bit for each lane, which is set if it's still trusted.
pub inline fn trusted_lanes<lanes>(trust: Trust<lanes>) -> u64 {
  require lanes <= 64
  claim result < 1 << lanes
  claim every k in 0..lanes { ((result >> k) & 1 == 1) == (trust[k] != 0) }

  var bits: u64 = 0
  for k in 0..lanes {
    bits |= if trust[k] != 0 { u64(1) << k } else { 0 }
  }

  bits
}

pub inline fn sum<size, lanes>(
  a: Rows<size, lanes>,
  b: Rows<size, lanes>,
  edit trust: Trust<lanes>,
  order: Order = :either,
) -> Rows<size, lanes> {
  claim every j in 0..lanes {
    trust[j] == 0
      or ((old trust)[j] != 0
        and gives(quick_sum(column(a, j), column(b, j), order), column(result, j)))
  }

  var out = [[0.0; lanes]; size]
  for k in 0..lanes {
    if size == 1 {
      out[0][k] = a[0][k] + b[0][k]
    } else if size == 2 {
      [w0, w1] = double_words.sum([a[0][k], a[1][k]], [b[0][k], b[1][k]], order)
      (out[0][k], out[1][k]) = (w0, w1)
      trust[k] = kept_if(trust[k], double_words.is_normal([w0, w1]))
    } else if size == 4 {
      [w0, w1, w2, w3] = quad_words.sum(
        [a[0][k], a[1][k], a[2][k], a[3][k]],
        [b[0][k], b[1][k], b[2][k], b[3][k]],
        order,
      )
      (out[0][k], out[1][k], out[2][k], out[3][k]) = (w0, w1, w2, w3)
      is_accurate = order is :larger_first or quad_words.cancels_little(a[0][k], b[0][k])
      trust[k] = kept_if(trust[k], is_accurate & is_clearly_normal([w0, w1, w2, w3]))
    } else {
      trust[k] = 0
    }
  }

  out
}

pub inline fn product<size, lanes>(
  a: Rows<size, lanes>,
  b: Rows<size, lanes>,
  edit trust: Trust<lanes>,
) -> Rows<size, lanes> {
  claim every j in 0..lanes {
    trust[j] == 0
      or ((old trust)[j] != 0
        and gives(quick_product(column(a, j), column(b, j)), column(result, j)))
  }

  var out = [[0.0; lanes]; size]
  for k in 0..lanes {
    if size == 1 {
      out[0][k] = a[0][k] * b[0][k]
    } else if size == 2 {
      [w0, w1] = double_words.product([a[0][k], a[1][k]], [b[0][k], b[1][k]])
      (out[0][k], out[1][k]) = (w0, w1)

      // A product of two words is normal unless it overflows.
      trust[k] = kept_if(trust[k], w0.is_finite())
    } else if size == 4 {
      [w0, w1, w2, w3] = quad_words.product(
        [a[0][k], a[1][k], a[2][k], a[3][k]],
        [b[0][k], b[1][k], b[2][k], b[3][k]],
      )
      (out[0][k], out[1][k], out[2][k], out[3][k]) = (w0, w1, w2, w3)
      trust[k] = kept_if(trust[k], is_clearly_normal([w0, w1, w2, w3]))
    } else {
      trust[k] = 0
    }
  }

  out
}

pub inline fn quotient<size, lanes>(
  a: Rows<size, lanes>,
  b: Rows<size, lanes>,
  edit trust: Trust<lanes>,
) -> Rows<size, lanes> {
  claim every j in 0..lanes {
    trust[j] == 0
      or ((old trust)[j] != 0 and gives_quotient(column(a, j), column(b, j), column(result, j)))
  }

  var out = [[0.0; lanes]; size]
  for k in 0..lanes {
    invariant every j in k..lanes { trust[j] == (old trust)[j] }
    invariant every j in 0..k {
      trust[j] == 0
        or ((old trust)[j] != 0 and gives_quotient(column(a, j), column(b, j), column(out, j)))
    }

    if size == 1 {
      out[0][k] = a[0][k] / b[0][k]
    } else if size == 2 {
      [w0, w1] = double_words.quotient([a[0][k], a[1][k]], [b[0][k], b[1][k]])
      (out[0][k], out[1][k]) = (w0, w1)
      is_accurate = double_words.is_normal([w0, w1]) and not needs_lifting(a[0][k])
      is_rightly_nan = w0.is_nan() & has_no_quotient(a[0][k], b[0][k])
      trust[k] = kept_if(trust[k], is_accurate | is_rightly_nan)
    } else if size == 4 {
      [w0, w1, w2, w3] = quad_words.quotient(
        [a[0][k], a[1][k], a[2][k], a[3][k]],
        [b[0][k], b[1][k], b[2][k], b[3][k]],
      )
      (out[0][k], out[1][k], out[2][k], out[3][k]) = (w0, w1, w2, w3)
      is_accurate = is_clearly_normal([w0, w1, w2, w3]) and not needs_lifting(a[0][k])
      is_rightly_nan = w0.is_nan() & has_no_quotient(a[0][k], b[0][k])
      trust[k] = kept_if(trust[k], is_accurate | is_rightly_nan)
    } else {
      trust[k] = 0
    }
  }

  out
}

// Whether numbers with these first words have NaN as their quotient. That's too common to do again,
// since a lane that wasn't filled holds zero, or NaN once it's been divided.
pub inline fn has_no_quotient(a0: F64, b0: F64) -> Bool { a0.is_nan() | b0.is_nan() | (b0 == 0.0) }

pub inline fn negated<size, lanes>(a: Rows<size, lanes>) -> Rows<size, lanes> {
  claim every i in 0..size {
    every k in 0..lanes { identical(result[i][k], -a[i][k]) }
  }

  var out = [[0.0; lanes]; size]
  for i in 0..size {
    for k in 0..lanes { out[i][k] = -a[i][k] }
  }

  out
}

inline fn kept_if(trust: u64, is_right: Bool) -> u64 {
  if is_right { trust } else { 0 }
}

pub inline fn words_in<size, lanes>(rows: Rows<size, lanes>, lane: Int) -> [F64; size] {
  require 0 <= lane < lanes

  var words = [0.0; size]
  for i in 0..size { words[i] = rows[i][lane] }
  words
}
