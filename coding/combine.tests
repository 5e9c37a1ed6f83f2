import random

// The plain version, which shares no arithmetic with the fast one.
fn plain_combine(terms: [Term], size: Size) -> List<Int>? {
  var out = List<Int>()
  for at in 0..size {
    var sum = i128(0)
    for term in terms {
      if i128(term.values[at]).abs() > term.factor.bound { return none }
      sum = (sum + i128(term.factor.multiplier) * term.values[at]).floor_mod(prime)
    }

    out.push(Int(if sum > prime / 2 { sum - prime } else { sum }))
  }

  out
}

// Has places for this many fingerprints. What's there already mustn't count.
fn places(count: Size) -> List<u64> { List.filled(count, u64(7)) }

fn fingerprints_of(terms: [Term]) -> List<u64> {
  terms.map(term => fingerprint.of_stretch(term.values, 0))
}

fn fast_combine(terms: [Term], size: Size, fingerprint_count: Size = 0) -> List<Int>? {
  var out = List.filled(size, Int.max_value())  // What's there already mustn't count.
  var fingerprints = places(fingerprint_count)
  bound = combine(edit out, none, terms, edit fingerprints) catch _ { return none }
  expect fingerprints == fingerprints_of(terms[..fingerprint_count])
  expect out.all(value => value.abs() <= bound)
  out
}

// Adds the other terms to a copy of the first.
fn combine_in_place(terms: [Term]) -> List<Int>? {
  var sum = copy terms[0].values, fingerprints = places(0)
  bound = combine(edit sum, terms[0].factor, terms[1..], edit fingerprints) catch _ { return none }
  expect sum.all(value => value.abs() <= bound)
  sum
}

fn term_of(values: [Int], multiplier: Residue, bound: Bound) -> Term {
  Term { values, factor: Factor { multiplier, bound } }
}

fn expect_plain_answer(terms: [Term], size: Size) {
  answer = plain_combine(terms, size)
  expect answer is not none
  expect fast_combine(terms, size) == answer
  expect fast_combine(terms, size, terms.size) == answer
  if not terms.is_empty() { expect combine_in_place(terms) == answer }
  [first, second] = terms else return
  (of_sum, of_values) =
    (fingerprint.of_stretch(first.values, 0), fingerprint.of_stretch(second.values, 0))
  for wanted in Fingerprinted.all {
    var sum = copy first.values, values = copy second.values
    absorbed = absorb(edit sum, first.factor, edit values, second.factor, wanted)
    expect absorbed.of_sum == if wanted is :both { some(of_sum) } else { none }
    expect absorbed.of_values == if wanted is :neither { none } else { some(of_values) }
    expect sum.all(value => value.abs() <= absorbed.bound)
    expect some(sum) == answer and values.all(value => value == 0)
  }
}

// Favors the ends of the range, where carries go wrong.
fn any_within(edit rng: random.Rng, bound: Int) -> Int {
  match rng.below(5) {
    0 => bound
    1 => -bound
    2 => (rng.below(5) - 2).clamp(-bound, bound)
    else => rng.below(2 * bound + 1) - bound
  }
}

// With a small `max_multiplier`, the bounds are such that the sum may or may not fit in the field.
fn expect_agreement(seed: u32, count: Size, size: Size, max_multiplier: Bound) {
  max_bound = if max_multiplier == max_magnitude {
    max_magnitude
  } else {
    max_magnitude / (count + 1)
  }

  var rng = random.new(seed), terms = List<Term>()
  bounds = List.filled_by(count, _ => any_within(edit rng, max_bound).abs())
  vectors = bounds.map(bound => List.filled_by(size, _ => any_within(edit rng, bound)))
  for at, values in vectors {
    terms.push(term_of(values, any_within(edit rng, max_multiplier), bounds[at]))
  }

  expect_plain_answer(terms, size)
}

test "it agrees with the plain version" (seed: u32, count: u8, size: u8) {
  expect_agreement(seed, count % 20, size, max_magnitude)
  expect_agreement(seed, count % 20, size, 4)
}

test "it agrees at the edges of rows, tiles and groups" {
  expect_agreement(
    1,
    each(0, 1, 2, 8, 9, 10),
    each(lanes, tile_size) + each(-1, 0, 1),
    each(1, max_magnitude),
  )
}

test "it agrees on a vector that's shared among threads" {
  expect_agreement(2, 2, items_per_thread + tile_size + lanes + 1, each(1, max_magnitude))
}

test "the largest products don't overflow a lane" {
  values = List.filled(lanes, each(max_magnitude, -max_magnitude))
  multiplier = each(-1, max_magnitude, -max_magnitude)
  terms = List.filled(300, term_of(values, multiplier, max_magnitude))
  expect_plain_answer(terms, lanes)
}

test "a sum that only just fits in the field, or only just doesn't, is right" {
  sign = each(-1, 1)
  bounds = [max_magnitude / 3 - 1, each(2, 3, 4)]
  vectors = bounds.map(bound => List.filled(lanes, sign * bound))
  expect_plain_answer(
    [term_of(vectors[0], -3, bounds[0]), term_of(vectors[1], -1, bounds[1])],
    lanes,
  )
}

test "a value that breaks its bound is found wherever it is" {
  size = 2 * lanes + 1
  bound = each(0, 1000, max_magnitude)
  others_bound = each(0, max_magnitude)
  zeros = List.filled(size, 0)
  for bad in [bound + 1, -bound - 1, Int.max_value(), Int.min_value()] {
    for at in 0..size {
      values = List.filled_by(size, index => if index == at { bad } else { 0 })
      var terms = List.filled(10, term_of(zeros, 1, others_bound))
      terms[at % 10] = term_of(values, 0, bound)
      expect fast_combine(terms, size) is none
      expect combine_in_place(terms) is none
    }
  }
}

test "absorbing says which value broke its bound" {
  size = items_per_thread + 2 * lanes + 1
  index = each(0, lanes + 3, tile_size + 1, items_per_thread + lanes, size - 1)
  is_in_term = each(false, true)
  factor = Factor { multiplier: each(-3, max_magnitude), bound: 10 }
  var sum = List.filled(size, 10), values = List.filled(size, 10)
  if is_in_term { values[index] = -11 } else { sum[index] = -11 }
  broken = BrokenBound { is_in_term, index, value: -11 }
  expect failure_of_absorb(edit sum, edit values, factor) == broken
}

fn failure_of_absorb(edit sum: [Int], edit values: [Int], factor: Factor) -> BrokenBound? {
  wanted = each(Fingerprinted.neither, Fingerprinted.both)
  _ = absorb(edit sum, factor, edit values, factor, wanted) catch broken { return broken }

  none
}

// The claims allow the vector code to leave any row to the slow code.
test "the vector code does every whole row that keeps its bounds" {
  size = 3 * lanes + 5
  values = List.filled_by(size, at => if at % 2 == 0 { 1000 } else { -1000 })
  factor = Factor { multiplier: -3, bound: 1000 }
  terms = [Term { values, factor }]
  var sum = copy values, spare = copy values
  expect absorb_plain_rows(edit sum, factor, edit spare, factor) == 3 * lanes

  sum = copy values
  expect add_plain_rows(edit sum, factor, terms, 0) == 3 * lanes

  sum = copy values
  cut = Group.of(Factor { multiplier: max_magnitude, bound: 1000 }, terms).cut
    else panic("it could wrap")
  expect add_rows(edit sum, cut, terms, 0) == 3 * lanes
}

test "of the bounds that are broken in several threads' parts, the first is reported" {
  var values = List.filled(2 * items_per_thread + 1, 0), sum = copy values
  (values[items_per_thread + 1], values[2 * items_per_thread]) = (2, 3)
  var fingerprints = places(each(0, 1))
  expect combine(edit sum, none, [term_of(values, 1, 1)], edit fingerprints) fails BrokenBound {
    is_in_term: true,
    index: items_per_thread + 1,
    value: 2,
  }
}
