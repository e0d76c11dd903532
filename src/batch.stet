// Eight numbers that are worked on at once, in vectors.

import ./batch_words { BatchTrust, BatchWords, Lane, SideBySide, batch_size }
import ./double_double { DoubleDouble }
import ./quad_double { QuadDouble }
import ./real { Real }
import ./rows { words_in }

// A Real that can go in a Batch, as F64, DoubleDouble and QuadDouble can. Its members are for
// Batch.
pub trait Batched: Real {
  type Words: SideBySide

  from_lane(words: Self.Words, lane: Lane) -> Self uses nothing
  to_lane(self, edit words: Self.Words, lane: Lane) uses nothing
}

pub F64 is Batched {
  Words = BatchWords<1>

  fn from_lane(words: BatchWords<1>, lane: Lane) -> F64 { words.rows[0][lane] }
  fn to_lane(self, edit words: BatchWords<1>, lane: Lane) { words.set(lane, [self]) }
}

pub DoubleDouble is Batched {
  Words = BatchWords<2>

  inline fn from_lane(words: BatchWords<2>, lane: Lane) -> DoubleDouble {
    DoubleDouble.from_words(words_in(words.rows, lane))
  }

  inline fn to_lane(self, edit words: BatchWords<2>, lane: Lane) { words.set(lane, @words) }
}

pub QuadDouble is Batched {
  Words = BatchWords<4>

  inline fn from_lane(words: BatchWords<4>, lane: Lane) -> QuadDouble {
    QuadDouble.from_words(words_in(words.rows, lane))
  }

  inline fn to_lane(self, edit words: BatchWords<4>, lane: Lane) { words.set(lane, @words) }
}

// Each lane holds a number, and gets the very answers that it would alone.
pub type Batch<T: Batched> { words: T.Words }

// These numbers in the first lanes, and zeros in any others.
pub inline fn Batch.of(numbers: [T]) -> Batch<T> {
  require numbers.size <= batch_size

  var batch = Batch<T> { words: T.Words.zero() }
  for lane, number in numbers { batch.set(lane, number) }
  batch
}

// The same number in every lane.
pub inline fn Batch.filled(number: T) -> Batch<T> { Batch.of([number; batch_size]) }

pub inline fn Batch.get(self, lane: Lane) -> T { T.from_lane(@words, lane) }

pub inline fn Batch.set(edit self, lane: Lane, number: T) { number.to_lane(edit @words, lane) }

pub fn Batch.add(self, other: Batch<T>) -> Batch<T> {
  claim never allocates

  sum(self, other).mended(lane => @get(lane).add(other.get(lane)))
}

pub fn Batch.sub(self, other: Batch<T>) -> Batch<T> {
  claim never allocates

  sum(self, Batch<T> { words: other.words.negated() })
    .mended(lane => @get(lane).sub(other.get(lane)))
}

pub fn Batch.mul(self, other: Batch<T>) -> Batch<T> {
  claim never allocates

  product(self, other).mended(lane => @get(lane).mul(other.get(lane)))
}

pub fn Batch.div(self, other: Batch<T>) -> Batch<T> {
  claim never allocates

  quotient(self, other).mended(lane => @get(lane).div(other.get(lane)))
}

// Adds the first of `a` times the last of `b`, then the second times the one before the last, and
// so on through `a`. That's how a term of a product of power series is found.
pub fn Batch.add_convolution(self, a: [Batch<T>], b: [Batch<T>]) -> Batch<T> {
  require a.size <= b.size
  claim never allocates

  convolution(self, a, b).mended(lane => {
    var total = @get(lane)
    for i, term in a {
      total = total.add(term.get(lane).mul(b[b.size - 1 - i].get(lane)))
    }

    total
  })
}

// An answer from vector code, which only counts in the lanes that are trusted.
type Attempt<T: Batched> { words: T.Words, trusted_lanes: u64 }

// Does each lane that isn't trusted again, by itself.
inline fn Attempt.mended(self, alone: fn(Lane) -> T) -> Batch<T> {
  var batch = Batch<T> { words: @words }, done = @trusted_lanes
  while done != (1 << batch_size) - 1 {
    lane = (~done).trailing_zeros()
    batch.set(lane, alone(lane))
    done |= u64(1) << lane
  }

  batch
}

// The vector functions don't mend their own answers, since one that makes a call isn't built for
// AVX-512.
inline fn attempt<T: Batched>(work: fn(edit BatchTrust) -> T.Words) -> Attempt<T> {
  var trust = rows.full_trust<batch_size>()
  words = work(edit trust)
  Attempt { words, trusted_lanes: rows.trusted_lanes(trust) }
}

simd fn sum<T: Batched>(a: Batch<T>, b: Batch<T>) -> Attempt<T> {
  attempt<T>((edit trust) => a.words.sum(b.words, edit trust))
}

simd fn product<T: Batched>(a: Batch<T>, b: Batch<T>) -> Attempt<T> {
  attempt<T>((edit trust) => a.words.product(b.words, edit trust))
}

simd fn quotient<T: Batched>(a: Batch<T>, b: Batch<T>) -> Attempt<T> {
  attempt<T>((edit trust) => a.words.quotient(b.words, edit trust))
}

simd fn convolution<T: Batched>(start: Batch<T>, a: [Batch<T>], b: [Batch<T>]) -> Attempt<T> {
  require a.size <= b.size

  attempt<T>((edit trust) => {
    if a.is_empty() { return start.words }

    // Each product is started a pass early, so that its sum needn't wait for it.
    var total = start.words, term = a[0].words.product(b[b.size - 1].words, edit trust)
    for i in 1..a.size {
      next = a[i].words.product(b[b.size - 1 - i].words, edit trust)
      total = total.sum(term, edit trust)
      term = next
    }

    total.sum(term, edit trust)
  })
}
