// The steps of trig.turn, with the sine's and the cosine's done side by side in vectors. It
// gives the same words, or none if one of its steps is in doubt.
//
// Lanes 0 and 3 work out the sine of the rest, and lanes 1 and 2 its cosine less one. Multiplied by
// values from the table, the first two then add up to the sine, and the last two to the cosine.

import ./double_double { DoubleDouble }
import ./quad_words { Words }
import ./real { Real }
import ./rows { Rows, Trust, product, sum, words_in }
import ./trig { cosine_series, sine_series, term_count }
import ./wide { Wide, first_two, padded }

type Lanes<size> = Rows<size, 4>

const early_terms =
  terms_of<4>(i => paired(sine_series.early[i].words, cosine_series.early[i].words))

const late_terms = terms_of<2>(i => paired(sine_series.late[i].words, cosine_series.late[i].words))
const short_terms = terms_of<2>(i => [early_terms[i][0], early_terms[i][1]])

fn terms_of<size>(term: fn(Int) -> Lanes<size>) -> [Lanes<size>; term_count] {
  var terms = [[[0.0; 4]; size]; term_count]
  for i in 0..term_count { terms[i] = term(i) }
  terms
}

const last = term_count - 1

// `sine` and `cosine` are those of the whole steps.
pub inline fn turn<T: Wide>(sine: Words, cosine: Words, rest: T) -> (T, T)? {
  if T.precision > DoubleDouble.precision {
    answers = try long_turn(rest.four_words(), sine, cosine)
    return (T.from_four(answers.0), T.from_four(answers.1))
  }

  answers = try short_turn(first_two(rest.four_words()), first_two(sine), first_two(cosine))
  (T.from_four(padded(answers.0)), T.from_four(padded(answers.1)))
}

simd fn short_turn(rest: [F64; 2], sine: [F64; 2], cosine: [F64; 2]) -> ([F64; 2], [F64; 2])? {
  var trust = rows.full_trust<4>()
  square = product(paired(rest, rest), paired(rest, rest), edit trust)
  powers = product(paired(rest, [1.0, 0.0]), square, edit trust)
  series = sum_series(short_terms, last, square, short_terms[last], edit trust)
  from_tails(rest, product(powers, series, edit trust), sine, cosine, edit trust)
}

simd fn long_turn(rest: [F64; 4], sine: [F64; 4], cosine: [F64; 4]) -> ([F64; 4], [F64; 4])? {
  var trust = rows.full_trust<4>()
  square = product(paired(rest, rest), paired(rest, rest), edit trust)
  late = sum_series(late_terms, last, [square[0], square[1]], late_terms[last], edit trust)
  powers = product(paired(rest, [1.0, 0.0, 0.0, 0.0]), square, edit trust)
  series =
    sum_series(early_terms, term_count, square, [late[0], late[1], [0.0; 4], [0.0; 4]], edit trust)
  from_tails(rest, product(powers, series, edit trust), sine, cosine, edit trust)
}

// The first `count` terms, as polynomials in `square`, before later ones whose sum is given.
inline fn sum_series<size>(
  terms: [Lanes<size>; term_count],
  count: Size,
  square: Lanes<size>,
  later: Lanes<size>,
  edit trust: Trust<4>,
) -> Lanes<size> {
  require count <= term_count

  var total = later
  for i in reverse 0..count {
    total = sum(terms[i], product(total, square, edit trust), edit trust, :larger_first)
  }

  total
}

// Turns on from the whole steps by `rest`. `tails` holds its sine less itself, and its cosine less
// one.
inline fn from_tails<size>(
  rest: [F64; size],
  tails: Lanes<size>,
  sine: [F64; size],
  cosine: [F64; size],
  edit trust: Trust<4>,
) -> ([F64; size], [F64; size])? {
  of_rest = sum(paired(rest, [0.0; size]), tails, edit trust, :larger_first)
  factors = lanes_of<size>(i => [cosine[i], sine[i], cosine[i], -sine[i]])
  parts = product(factors, of_rest, edit trust)
  partners = lanes_of<size>(i => [parts[i][1], parts[i][0], parts[i][3], parts[i][2]])
  changes = sum(parts, partners, edit trust)
  answers = sum(
    lanes_of<size>(i => [sine[i], sine[i], cosine[i], cosine[i]]),
    changes,
    edit trust,
    :larger_first,
  )
  if rows.trusted_lanes(trust) == 0b1111 {
    (words_in(answers, 0), words_in(answers, 2))
  } else {
    none
  }
}

inline fn paired<size>(for_sine: [F64; size], for_cosine: [F64; size]) -> Lanes<size> {
  lanes_of<size>(i => [for_sine[i], for_cosine[i], for_cosine[i], for_sine[i]])
}

inline fn lanes_of<size>(row: fn(Int) -> [F64; 4]) -> Lanes<size> {
  var lanes = [[0.0; 4]; size]
  for i in 0..size { lanes[i] = row(i) }
  lanes
}
