// The words of a batch.

import ../proofs/lanes
import ./rows { Rows, Trust }

// Eight doubles fill the widest vector.
pub const batch_size = 8

pub type Lane = Int where 0 <= it < batch_size

pub data BatchWords<size> { rows: Rows<size, batch_size> }

pub inline fn BatchWords.set(edit self, lane: Lane, words: [F64; size]) {
  for i in 0..size { @rows[i][lane] = words[i] }
}

pub type BatchTrust = Trust<batch_size>

// Lets a batch call rows.stet without knowing how many words a number has.
pub trait SideBySide: Plain {
  spec column(self, lane: Lane) -> [F64]

  zero() -> Self uses nothing
  negated(self) -> Self uses nothing
  sum(self, other: Self, edit trust: BatchTrust) -> Self uses nothing
  product(self, other: Self, edit trust: BatchTrust) -> Self uses nothing
  quotient(self, other: Self, edit trust: BatchTrust) -> Self uses nothing
}

pub BatchWords<size> is SideBySide {
  spec fn column(self, lane: Lane) -> [F64] { lanes.column(@rows, lane) }

  inline fn zero() -> Self { BatchWords { rows: [[0.0; batch_size]; size] } }

  inline fn negated(self) -> Self {
    claim every lane in 0..batch_size {
      identical(result.column(lane), lanes.negatives(@column(lane)))
    }

    BatchWords { rows: rows.negated(@rows) }
  }

  inline fn sum(self, other: Self, edit trust: BatchTrust) -> Self {
    BatchWords { rows: rows.sum(@rows, other.rows, edit trust) }
  }

  inline fn product(self, other: Self, edit trust: BatchTrust) -> Self {
    BatchWords { rows: rows.product(@rows, other.rows, edit trust) }
  }

  inline fn quotient(self, other: Self, edit trust: BatchTrust) -> Self {
    BatchWords { rows: rows.quotient(@rows, other.rows, edit trust) }
  }
}
