// Eight numbers that are worked on at once, in vectors.

import ./batch_words { BatchTrust, BatchWords, Lane, SideBySide, batch_size }
import ./double_double { DoubleDouble }
import ./quad_double { QuadDouble }
import ./real { Real }
import ./rows { words_in }

// A Real that can go in a Batch, as F64, DoubleDouble and QuadDouble can. Its members are for
// Batch.
pub trait Batched: Real {
  type Words: SideBySide

  from_lane(words: Self.Words, lane: Lane) -> Self uses nothing
  to_lane(self, edit words: Self.Words, lane: Lane) uses nothing
}

pub F64 is Batched {
  Words = BatchWords<1>

  fn from_lane(words: BatchWords<1>, lane: Lane) -> F64 { words.rows[0][lane] }
  fn to_lane(self, edit words: BatchWords<1>, lane: Lane) { words.set(lane, [self]) }
}

pub DoubleDouble is Batched {
  Words = BatchWords<2>

  inline fn from_lane(words: BatchWords<2>, lane: Lane) -> DoubleDouble {
    DoubleDouble.from_words(words_in(words.rows, lane))
  }

  inline fn to_lane(self, edit words: BatchWords<2>, lane: Lane) { words.set(lane, @words) }
}

pub QuadDouble is Batched {
  Words = BatchWords<4>

  inline fn from_lane(words: BatchWords<4>, lane: Lane) -> QuadDouble {
    QuadDouble.from_words(words_in(words.rows, lane))
  }

  inline fn to_lane(self, edit words: BatchWords<4>, lane: Lane) { words.set(lane, @words) }
}

// Each lane holds a number, and gets the very answers that it would alone.
pub type Batch<T: Batched> { words: T.Words }

// These numbers in the first lanes, and zeros in any others.
pub inline fn Batch.of(numbers: [T]) -> Batch<T> {
  require numbers.size <= batch_size

  var batch = Batch<T> { words: T.Words.zero() }
  for lane, number in numbers { batch.set(lane, number) }
  batch
}

// The same number in every lane.
pub inline fn Batch.filled(number: T) -> Batch<T> { Batch.of([number; batch_size]) }

pub inline fn Batch.get(self, lane: Lane) -> T { T.from_lane(@words, lane) }

pub inline fn Batch.set(edit self, lane: Lane, number: T) { number.to_lane(edit @words, lane) }

pub simd fn Batch.add(self, other: Batch<T>) -> Batch<T> {
  var trust = rows.full_trust<batch_size>()
  words = @words.sum(other.words, edit trust)
  if rows.is_sure(trust) { return Batch { words } }
  mended<T>(words, trust, lane => @get(lane).add(other.get(lane)))
}

pub simd fn Batch.sub(self, other: Batch<T>) -> Batch<T> {
  var trust = rows.full_trust<batch_size>()
  words = @words.sum(other.words.negated(), edit trust)
  if rows.is_sure(trust) { return Batch { words } }
  mended<T>(words, trust, lane => @get(lane).sub(other.get(lane)))
}

pub simd fn Batch.mul(self, other: Batch<T>) -> Batch<T> {
  var trust = rows.full_trust<batch_size>()
  words = @words.product(other.words, edit trust)
  if rows.is_sure(trust) { return Batch { words } }
  mended<T>(words, trust, lane => @get(lane).mul(other.get(lane)))
}

pub simd fn Batch.div(self, other: Batch<T>) -> Batch<T> {
  var trust = rows.full_trust<batch_size>()
  words = @words.quotient(other.words, edit trust)
  if rows.is_sure(trust) { return Batch { words } }
  mended<T>(words, trust, lane => @get(lane).div(other.get(lane)))
}

// Adds the first of `a` times the last of `b`, then the second times the one before the last, and
// so on through `a`. That's how a term of a product of power series is found.
pub simd fn Batch.add_convolution(self, a: [Batch<T>], b: [Batch<T>]) -> Batch<T> {
  require a.size <= b.size

  var words = @words, trust = rows.full_trust<batch_size>()
  for i in 0..a.size {
    term = a[i].words.product(b[b.size - 1 - i].words, edit trust)
    words = words.sum(term, edit trust)
  }

  if rows.is_sure(trust) { return Batch { words } }
  mended<T>(words, trust, lane => {
    var total = @get(lane)
    for i, term in a {
      total = total.add(term.get(lane).mul(b[b.size - 1 - i].get(lane)))
    }

    total
  })
}

// Does each lane that isn't trusted again, by itself.
fn mended<T: Batched>(words: T.Words, trust: BatchTrust, alone: fn(Lane) -> T) -> Batch<T> {
  var batch = Batch<T> { words }
  for lane in 0..batch_size {
    if trust[lane] == 0 { batch.set(lane, alone(lane)) }
  }

  batch
}
