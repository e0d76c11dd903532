// Eight numbers that are worked on at once, in vectors.

import ../proofs/ieee { is_ieee }
import ../proofs/lanes { agree, gives, gives_quotient, is_number, quick_product, quick_sum }
import ./batch_words { BatchTrust, BatchWords, Lane, SideBySide, batch_size }
import ./double_double { DoubleDouble }
import ./quad_double { QuadDouble }
import ./real { Real }
import ./rows { words_in }

// A Real that can go in a Batch, as F64, DoubleDouble and QuadDouble can. Its members are for
// Batch.
pub trait Batched: Real {
  type Words: SideBySide

  spec word_list(self) -> [F64]

  from_lane(words: Self.Words, lane: Lane) -> Self uses nothing
  to_lane(self, edit words: Self.Words, lane: Lane) uses nothing
}

pub F64 is Batched {
  Words = BatchWords<1>

  spec fn word_list(self) -> [F64] { [self] }

  fn from_lane(words: BatchWords<1>, lane: Lane) -> F64 { words.rows[0][lane] }
  fn to_lane(self, edit words: BatchWords<1>, lane: Lane) { words.set(lane, [self]) }
}

pub DoubleDouble is Batched {
  Words = BatchWords<2>

  spec fn word_list(self) -> [F64] { @words }

  inline fn from_lane(words: BatchWords<2>, lane: Lane) -> DoubleDouble {
    DoubleDouble.from_words(words_in(words.rows, lane))
  }

  inline fn to_lane(self, edit words: BatchWords<2>, lane: Lane) { words.set(lane, @words) }
}

pub QuadDouble is Batched {
  Words = BatchWords<4>

  spec fn word_list(self) -> [F64] { @words }

  inline fn from_lane(words: BatchWords<4>, lane: Lane) -> QuadDouble {
    QuadDouble.from_words(words_in(words.rows, lane))
  }

  inline fn to_lane(self, edit words: BatchWords<4>, lane: Lane) { words.set(lane, @words) }
}

// Each lane holds a number, and gets the very answers that it would alone.
pub type Batch<T: Batched> { words: T.Words }

// Whether a lane has a number's very words, or both are NaN.
pub spec fn Batch.holds(self, lane: Lane, number: T) -> Bool {
  agree(@words.column(lane), number.word_list())
}

// Whether a lane holds a number. Each way of making a batch claims that its lanes do, given that
// the processor rounds as it should.
pub spec fn Batch.is_sound(self, lane: Lane) -> Bool {
  is_ieee() and is_number(@words.column(lane))
}

// These numbers in the first lanes, and zeros in any others.
pub inline fn Batch.of(numbers: [T]) -> Batch<T> {
  require numbers.size <= batch_size
  claim every lane in 0..numbers.size { result.holds(lane, numbers[lane]) }
  claim if is_ieee() {
    every lane in 0..batch_size { result.is_sound(lane) }
  }

  var batch = Batch<T> { words: T.Words.zero() }
  for lane, number in numbers {
    invariant every earlier in 0..lane { batch.holds(earlier, numbers[earlier]) }
    invariant if is_ieee() {
      every each in 0..batch_size { batch.is_sound(each) }
    }

    batch.set(lane, number)
  }

  batch
}

// The same number in every lane.
pub inline fn Batch.filled(number: T) -> Batch<T> {
  claim every lane in 0..batch_size {
    result.holds(lane, number) and (result.is_sound(lane) or not is_ieee())
  }

  Batch.of([number; batch_size])
}

pub inline fn Batch.get(self, lane: Lane) -> T {
  claim if @is_sound(lane) { @holds(lane, result) }

  T.from_lane(@words, lane)
}

pub inline fn Batch.set(edit self, lane: Lane, number: T) {
  claim @holds(lane, number) and (@is_sound(lane) or not is_ieee())
  claim every other in 0..batch_size {
    other == lane or identical(@words.column(other), (old self).words.column(other))
  }

  number.to_lane(edit @words, lane)
}

pub fn Batch.add(self, other: Batch<T>) -> Batch<T> {
  claim never allocates
  claim every lane in 0..batch_size {
    if @is_sound(lane) and other.is_sound(lane) and @get(lane).add(other.get(lane)) returns alone {
      result.holds(lane, alone) and result.is_sound(lane)
    }
  }

  sum(self, other).mended(lane => @get(lane).add(other.get(lane)))
}

pub fn Batch.sub(self, other: Batch<T>) -> Batch<T> {
  claim never allocates
  claim every lane in 0..batch_size {
    if @is_sound(lane) and other.is_sound(lane) and @get(lane).sub(other.get(lane)) returns alone {
      result.holds(lane, alone) and result.is_sound(lane)
    }
  }

  sum(self, Batch<T> { words: other.words.negated() })
    .mended(lane => @get(lane).sub(other.get(lane)))
}

pub fn Batch.mul(self, other: Batch<T>) -> Batch<T> {
  claim never allocates
  claim every lane in 0..batch_size {
    if @is_sound(lane) and other.is_sound(lane) and @get(lane).mul(other.get(lane)) returns alone {
      result.holds(lane, alone) and result.is_sound(lane)
    }
  }

  product(self, other).mended(lane => @get(lane).mul(other.get(lane)))
}

pub fn Batch.div(self, other: Batch<T>) -> Batch<T> {
  claim never allocates
  claim every lane in 0..batch_size {
    if @is_sound(lane) and other.is_sound(lane) and @get(lane).div(other.get(lane)) returns alone {
      result.holds(lane, alone) and result.is_sound(lane)
    }
  }

  quotient(self, other).mended(lane => @get(lane).div(other.get(lane)))
}

// Adds the first of `a` times the last of `b`, then the second times the one before the last, and
// so on through `a`. That's how a term of a product of power series is found.
pub fn Batch.add_convolution(self, a: [Batch<T>], b: [Batch<T>]) -> Batch<T> {
  require a.size <= b.size
  claim never allocates
  claim every lane in 0..batch_size {
    if are_sound(self, a, b, lane) and convolution_alone(self, a, b, lane) returns alone {
      result.holds(lane, alone) and result.is_sound(lane)
    }
  }

  convolution(self, a, b).mended(lane => convolution_alone(self, a, b, lane))
}

spec fn are_sound<T: Batched>(start: Batch<T>, a: [Batch<T>], b: [Batch<T>], lane: Lane) -> Bool {
  start.is_sound(lane)
    and (every term in a { term.is_sound(lane) })
    and every term in b { term.is_sound(lane) }
}

// One lane's convolution, a number at a time.
fn convolution_alone<T: Batched>(start: Batch<T>, a: [Batch<T>], b: [Batch<T>], lane: Lane) -> T {
  require a.size <= b.size
  claim if are_sound(start, a, b, lane) and quick_total(start, a, b, lane, a.size) is some(words) {
    agree(words, result.word_list())
  }

  var total = start.get(lane)
  for i, term in a {
    invariant if are_sound(start, a, b, lane) and quick_total(start, a, b, lane, i) is some(words) {
      agree(words, total.word_list())
    }

    total = total.add(term.get(lane).mul(b[b.size - 1 - i].get(lane)))
  }

  total
}

// A lane's total after `count` products, if the formulas' words can be taken at every step.
spec fn quick_total<T: Batched>(
  start: Batch<T>,
  a: [Batch<T>],
  b: [Batch<T>],
  lane: Lane,
  count: Int,
) -> [F64]? {
  require count <= a.size <= b.size

  if count <= 0 { return start.words.column(lane) }
  term = try quick_product(a[count - 1].words.column(lane), b[b.size - count].words.column(lane))
  quick_sum(try quick_total(start, a, b, lane, count - 1), term, :either)
}

// An answer from vector code, which only counts in the lanes that are trusted.
type Attempt<T: Batched> { words: T.Words, trusted_lanes: u64 }

spec fn has_lane(set: u64, lane: Lane) -> Bool { (set >> lane) & 1 == 1 }

// Does each lane that isn't trusted again, by itself.
inline fn Attempt.mended(self, alone: fn(Lane) -> T) -> Batch<T> {
  claim every lane in 0..batch_size {
    if has_lane(@trusted_lanes, lane) {
      identical(result.words.column(lane), @words.column(lane))
    } else {
      result.holds(lane, alone(lane))
    }
  }

  var batch = Batch<T> { words: @words }, done = @trusted_lanes
  while done != (1 << batch_size) - 1 {
    invariant done & @trusted_lanes == @trusted_lanes
    invariant every lane in 0..batch_size {
      if has_lane(@trusted_lanes, lane) {
        identical(batch.words.column(lane), @words.column(lane))
      } else {
        not has_lane(done, lane) or batch.holds(lane, alone(lane))
      }
    }

    lane = (~done).trailing_zeros()
    batch.set(lane, alone(lane))
    done |= u64(1) << lane
  }

  batch
}

// The vector functions don't mend their own answers, since one that makes a call isn't built for
// AVX-512.
inline fn attempt<T: Batched>(work: fn(edit BatchTrust) -> T.Words) -> Attempt<T> {
  var trust = rows.full_trust<batch_size>()
  words = work(edit trust)
  Attempt { words, trusted_lanes: rows.trusted_lanes(trust) }
}

simd fn sum<T: Batched>(a: Batch<T>, b: Batch<T>) -> Attempt<T> {
  claim every lane in 0..batch_size {
    if has_lane(result.trusted_lanes, lane) {
      gives(
        quick_sum(a.words.column(lane), b.words.column(lane), :either),
        result.words.column(lane),
      )
    }
  }

  attempt<T>((edit trust) => a.words.sum(b.words, edit trust))
}

simd fn product<T: Batched>(a: Batch<T>, b: Batch<T>) -> Attempt<T> {
  claim every lane in 0..batch_size {
    if has_lane(result.trusted_lanes, lane) {
      gives(quick_product(a.words.column(lane), b.words.column(lane)), result.words.column(lane))
    }
  }

  attempt<T>((edit trust) => a.words.product(b.words, edit trust))
}

simd fn quotient<T: Batched>(a: Batch<T>, b: Batch<T>) -> Attempt<T> {
  claim every lane in 0..batch_size {
    if has_lane(result.trusted_lanes, lane) {
      gives_quotient(a.words.column(lane), b.words.column(lane), result.words.column(lane))
    }
  }

  attempt<T>((edit trust) => a.words.quotient(b.words, edit trust))
}

simd fn convolution<T: Batched>(start: Batch<T>, a: [Batch<T>], b: [Batch<T>]) -> Attempt<T> {
  require a.size <= b.size
  claim every lane in 0..batch_size {
    if has_lane(result.trusted_lanes, lane) {
      gives(quick_total(start, a, b, lane, a.size), result.words.column(lane))
    }
  }

  attempt<T>((edit trust) => {
    if a.is_empty() { return start.words }

    // Each product is started a pass early, so that its sum needn't wait for it.
    var total = start.words, term = a[0].words.product(b[b.size - 1].words, edit trust)
    for i in 1..a.size {
      invariant every lane in 0..batch_size {
        trust[lane] == 0
          or (gives(quick_total(start, a, b, lane, i - 1), total.column(lane))
            and gives(
              quick_product(a[i - 1].words.column(lane), b[b.size - i].words.column(lane)),
              term.column(lane),
            ))
      }

      next = a[i].words.product(b[b.size - 1 - i].words, edit trust)
      total = total.sum(term, edit trust)
      term = next
    }

    total.sum(term, edit trust)
  })
}
