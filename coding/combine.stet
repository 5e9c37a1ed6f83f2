// Sums of multiples of long vectors, over the field. Encoding and decoding are both such a sum.
//
// Each value is read once, where it lies, and is tested against its bound as it's multiplied. The
// work goes a tile at a time, so that the output stays in the cache while every vector is added.
//
// Usually the multipliers are small, and the bounds show that the plain integer sum is its own
// residue. That takes a fraction of the work of multiplying in the field.
//
// A caller can ask for the vectors' fingerprints too. Each tile's is taken as the tile comes into
// the cache, so that needs no second pass over memory.
part proofs/combine

import parallel
import ./field { Residue, congruent, max_magnitude, prime }
import ./fingerprint

const lanes = 16
const tile_size = 2048
const items_per_thread = 32 * tile_size
const prefetch_distance = 256

// A processor can only read ahead in so many vectors at once. This also keeps a lane's sums of
// products below 2^58, so that they needn't be reduced until the group is done.
const group_size = 8

const limb_bits = 21
const low_61_bits: u64 = prime
const top_bit: u64 = 1 << 63

type Row = [u64; lanes]

pub type Bound = Int where 0 <= it <= max_magnitude

// What a vector is multiplied by, and the largest magnitude that its values may have.
pub data Factor { multiplier: Residue, bound: Bound }

pub data Term { values: [Int], factor: Factor }

// A value's magnitude is above its bound. It's in a term, or else in the sum that's being added to.
pub data BrokenBound { is_in_term: Bool, index: Int, value: Int }

pub spec fn Factor.allows(self, value: Int) -> Bool { -@bound <= value <= @bound }

pub spec fn Term.item(self, at: Int) -> Int { @values.get(at) else 0 }

// Whether the values at one index are all within their bounds. The sum's own value there is `held`.
pub spec fn keeps_bounds(own: Factor?, held: Int, terms: [Term], at: Int) -> Bool {
  (own is not some(factor) or factor.allows(held))
    and every term in terms { term.factor.allows(term.item(at)) }
}

// The exact sum of those values, each times its multiplier.
pub spec fn exact_sum(own: Factor?, held: Int, terms: [Term], at: Int) -> Int {
  (own?.multiplier else 0) * held + terms.sum(term => term.factor.multiplier * term.item(at))
}

// Whether the values keep their bounds, and `sum` is their exact sum in the field, within `bound`.
pub spec fn is_sum(sum: Int, bound: Int, own: Factor?, held: Int, terms: [Term], at: Int) -> Bool {
  keeps_bounds(own, held, terms, at)
    and -bound <= sum <= bound
    and congruent(sum, exact_sum(own, held, terms, at))
}

// Vector instructions multiply only 32 bits by 32. So a value is shifted up by its bound to make it
// positive, and is cut in two halves. Each half has its own multiplier, cut in three limbs.
type CutFactor { whole: Factor, for_low: [u32; 3], for_high: [u32; 3] }
  claim are_limbs_of(@for_low, @whole.multiplier)
    and are_limbs_of(@for_high, @whole.multiplier * (1 << 32))

// The offset cancels what the shifts by the bounds add to the sum.
type CutFactors { own: CutFactor?, terms: List<CutFactor>, offset: u64 }

// How to add a few terms to a sum, and the bound of the result. The factors are only cut if the
// plain sum could wrap the field.
type Group { own: Factor?, bound: Bound, cut: CutFactors? }

// Multiplies `sum` by its `own` factor, and adds each term times its factor. With no `own`, what it
// held doesn't count. Returns the bound of the result. After a failure, `sum` holds nothing of use.
//
// `fingerprints` is either empty, or gets the fingerprint of each term.
pub fn combine(edit sum: [Int], own: Factor?, terms: [Term], edit fingerprints: [u64]) -> Bound
    fails BrokenBound {
  require terms.all(term => term.values.size == sum.size)
  require fingerprints.is_empty() or fingerprints.size == terms.size
  claim never panics
  claim succeeds == every at in 0..sum.size { keeps_bounds(own, old sum[at], terms, at) }
  claim if succeeds {
    every at in 0..sum.size { is_sum(sum[at], result, own, old sum[at], terms, at) }
  }

  claim if succeeds {
    every which, found in fingerprints { found == fingerprint.of(terms[which].values, 0) }
  }

  var groups: List<Group> = [Group.of(own, terms.first_items(group_size))]
  for index in 1..terms.size.ceil_div(group_size) {
    invariant groups.size == index and are_groups_for(groups, own, terms)

    so_far = Factor { multiplier: 1, bound: groups[index - 1].bound }
    groups.push(Group.of(so_far, terms.chunk_up_to(index, group_size)))
  }

  bound = groups[groups.size - 1].bound
  count = fingerprints.size
  spec vectors = terms[..count].map(term => term.values)
  var failures = no_failures(sum.size), by_part = List.filled(failures.size, List<u64>())
  parallel.each_index(failures.size, number => {
    spec start = min(number * items_per_thread, sum.size)

    invariant if failures.all(failure => failure is none) {
      every at in 0..start { is_sum(sum[at], bound, own, old sum[at], terms, at) }
    } else {
      any at in 0..sum.size { not keeps_bounds(own, old sum[at], terms, at) }
    }

    invariant every done in 0..number {
      failures[done] is not none or are_of_part(by_part[done], vectors, done)
    }

    edit part = sum.chunk_up_to(number, items_per_thread)
    {
      by_part[number] = combine_part(edit part, groups, terms, number * items_per_thread, count)
    } catch broken {
      failures[number] = broken
    }
  })

  fail_with_first(failures)
  join_fingerprints(edit fingerprints, by_part)
  proof parts_add_up(fingerprints, by_part, vectors)
  bound
}

// Has a place for each thread's failure. A proof can't follow a parallel loop whose passes fail.
fn no_failures(items: Size) -> List<BrokenBound?> {
  List.filled(items.ceil_div(items_per_thread), none)
}

fn fail_with_first(failures: [BrokenBound?]) fails BrokenBound {
  claim succeeds == failures.all(failure => failure is none)

  for failure in failures {
    if failure is some(broken) { fail broken }
  }
}

// Adds up each vector's fingerprint from those of the threads' parts.
fn join_fingerprints(edit fingerprints: [u64], by_part: [List<u64>]) {
  proved require every found in by_part { found.size == fingerprints.size }
  claim every which, whole in fingerprints { whole == sum_of_parts(by_part, which) }

  for which in 0..fingerprints.size {
    var whole: u64 = 0
    for found in by_part { whole = whole +% found[which] }
    fingerprints[which] = whole
  }
}

// Returns the fingerprints of this part of the first `count` terms.
fn combine_part(
  edit part: [Int],
  groups: [Group],
  terms: [Term],
  start: Size,
  count: Size,
) -> List<u64> fails BrokenBound {
  spec own = groups[0].own
  spec bound = groups[groups.size - 1].bound
  proved require have_items(terms, start + part.size), count <= terms.size
  proved require groups.size == max(terms.size.ceil_div(group_size), 1),
    are_groups_for(groups, own, terms)
  claim succeeds == every i in 0..part.size { keeps_bounds(own, old part[i], terms, start + i) }
  claim if succeeds {
    every i in 0..part.size { is_sum(part[i], bound, own, old part[i], terms, start + i) }
  }

  claim if succeeds {
    result.size == count and are_of_terms(result, terms, start, start + part.size)
  }

  var fingerprints = List.filled(count, u64(0))
  for at in 0..part.size by tile_size {
    invariant fingerprints.size == count
    invariant are_of_terms(fingerprints, terms, start, start + min(at, part.size))

    end = min(at + tile_size, part.size)
    extend_fingerprints(edit fingerprints, terms, start, start + at, start + end)
    combine_tile(edit part[at..end], groups, terms, start + at)
  }

  fingerprints
}

// The fingerprints cover the terms' values from `start` up to `from`, and this takes them on to
// `to`.
fn extend_fingerprints(edit fingerprints: [u64], terms: [Term], start: Size, from: Size, to: Size) {
  proved require start <= from <= to, have_items(terms, to)
  proved require are_of_terms(fingerprints, terms, start, from)
  claim are_of_terms(fingerprints, terms, start, to)

  for which in 0..fingerprints.size {
    invariant are_of_terms(fingerprints[..which], terms, start, to)

    values = terms[which].values
    proof ranges_add_up(values, start, from, to)
    fingerprint.extend(edit fingerprints[which], values[from..to], from)
  }
}

inline fn combine_tile(edit tile: [Int], groups: [Group], terms: [Term], start: Size)
    fails BrokenBound {
  spec own = groups[0].own
  spec bound = groups[groups.size - 1].bound
  proved require have_items(terms, start + tile.size)
  proved require groups.size == max(terms.size.ceil_div(group_size), 1),
    are_groups_for(groups, own, terms)
  claim succeeds == every i in 0..tile.size { keeps_bounds(own, old tile[i], terms, start + i) }
  claim if succeeds {
    every i in 0..tile.size { is_sum(tile[i], bound, own, old tile[i], terms, start + i) }
  }

  for index, group in groups {
    invariant every i in 0..tile.size {
      has_groups(tile[i], groups, index, old tile[i], terms, start + i)
    }

    add_group(edit tile, group, terms.chunk_up_to(index, group_size), start)
  }
}

// Which of its two vectors `absorb` takes the fingerprints of.
pub table Fingerprinted | has_sum: Bool | has_values: Bool {
  neither               | false         | false
  just_values           | false         | true
  both                  | true          | true
}

// The bound of the new sum, and whichever fingerprints were asked for, of the vectors as they were.
pub data Absorbed { bound: Bound, of_sum: u64?, of_values: u64? }

// The fingerprints of a part of each vector. One that wasn't asked for is 0.
type PartFingerprints { of_sum: u64 = 0, of_values: u64 = 0 }

// Like `combine` with one term, which is left as zeros. Clearing it while it's in the cache saves a
// trip to memory.
pub fn absorb(
  edit sum: [Int],
  own: Factor,
  edit values: [Int],
  factor: Factor,
  wanted: Fingerprinted,
) -> Absorbed fails BrokenBound {
  require values.size == sum.size
  spec terms = [Term { values: old values, factor }]
  claim never panics
  claim succeeds == every at in 0..sum.size { keeps_bounds(own, old sum[at], terms, at) }
  claim if succeeds {
    every at in 0..sum.size {
      is_sum(sum[at], result.bound, own, old sum[at], terms, at) and values[at] == 0
    }
  }

  claim if succeeds { is_fingerprint_if(wanted.has_sum, result.of_sum, old sum) }
  claim if succeeds {
    is_fingerprint_if(wanted.has_values, result.of_values, old values)
  }

  group = Group.of(own, [Term { values, factor }])
  var failures = no_failures(sum.size), by_part = List.filled(failures.size, PartFingerprints {})
  parallel.each_index(failures.size, number => {
    spec start = min(number * items_per_thread, sum.size)

    invariant if failures.all(failure => failure is none) {
      every at in 0..start {
        is_absorbed(sum[at], group, old sum[at], factor, old values[at]) and values[at] == 0
      }
    } else {
      any at in 0..sum.size {
        not (own.allows(old sum[at]) and factor.allows(old values[at]))
      }
    }

    invariant every done in 0..number {
      failures[done] is not none
        or ((not wanted.has_sum or by_part[done].of_sum == of_part(old sum, done))
          and (not wanted.has_values or by_part[done].of_values == of_part(old values, done)))
    }

    edit sum_part = sum.chunk_up_to(number, items_per_thread)
    edit part = values.chunk_up_to(number, items_per_thread)
    {
      by_part[number] =
        absorb_part(edit sum_part, own, edit part, factor, group, number * items_per_thread, wanted)
    } catch broken {
      failures[number] = broken
    }
  })

  fail_with_first(failures)
  whole = join_parts(by_part)
  proof if wanted.has_sum { parts_make_whole(by_part.map(part => part.of_sum), old sum) }
  proof if wanted.has_values {
    parts_make_whole(by_part.map(part => part.of_values), old values)
  }

  Absorbed {
    bound: group.bound,
    of_sum: if wanted.has_sum { whole.of_sum } else { none },
    of_values: if wanted.has_values { whole.of_values } else { none },
  }
}

fn join_parts(by_part: [PartFingerprints]) -> PartFingerprints {
  claim result.of_sum == by_part.sum(part => part.of_sum) % (1 << 64)
  claim result.of_values == by_part.sum(part => part.of_values) % (1 << 64)

  var of_sum: u64 = 0, of_values: u64 = 0
  for part in by_part {
    (of_sum, of_values) = (of_sum +% part.of_sum, of_values +% part.of_values)
  }

  PartFingerprints { of_sum, of_values }
}

fn absorb_part(
  edit sum: [Int],
  own: Factor,
  edit values: [Int],
  factor: Factor,
  group: Group,
  start: Size,
  wanted: Fingerprinted,
) -> PartFingerprints fails BrokenBound {
  proved require values.size == sum.size, start + sum.size <= Size.largest()
  proved require group.own == own, group.suits([Term { values: [], factor }])
  claim succeeds
    == every i in 0..sum.size { own.allows(old sum[i]) and factor.allows(old values[i]) }
  claim if succeeds {
    every i in 0..sum.size {
      is_absorbed(sum[i], group, old sum[i], factor, old values[i]) and values[i] == 0
    }
  }

  claim if succeeds and wanted.has_sum { result.of_sum == fingerprint.of(old sum, start) }
  claim if succeeds and wanted.has_values { result.of_values == fingerprint.of(old values, start) }

  stretch_size = if wanted is :neither { items_per_thread } else { tile_size }
  var of_sum: u64 = 0, of_values: u64 = 0, at: Size = 0
  while at < sum.size {
    decreases sum.size - at
    invariant every i in 0..at {
      is_absorbed(sum[i], group, old sum[i], factor, old values[i]) and values[i] == 0
    }

    // Each stretch is fingerprinted before it's overwritten.
    invariant not wanted.has_sum or of_sum == fingerprint.of((old sum)[..at], start)
    invariant not wanted.has_values or of_values == fingerprint.of((old values)[..at], start)

    end = min(at + stretch_size, sum.size)
    proof fingerprint.stretches_add_up(old sum, start, at, end)
    proof fingerprint.stretches_add_up(old values, start, at, end)
    if wanted.has_sum { fingerprint.extend(edit of_sum, sum[at..end], start + at) }
    if wanted.has_values {
      fingerprint.extend(edit of_values, values[at..end], start + at)
    }

    absorb_stretch(edit sum[at..end], own, edit values[at..end], factor, group) catch broken {
      fail BrokenBound { ..broken, index: start + at + broken.index }
    }

    at = end
  }

  PartFingerprints { of_sum, of_values }
}

fn absorb_stretch(edit sum: [Int], own: Factor, edit values: [Int], factor: Factor, group: Group)
    fails BrokenBound {
  require values.size == sum.size
  proved require group.own == own, group.suits([Term { values: [], factor }])
  claim succeeds
    == every i in 0..sum.size { own.allows(old sum[i]) and factor.allows(old values[i]) }
  claim if fails broken { 0 <= broken.index < sum.size }
  claim if succeeds {
    every i in 0..sum.size {
      is_absorbed(sum[i], group, old sum[i], factor, old values[i]) and values[i] == 0
    }
  }

  done = if group.cut is none { absorb_plain_rows(edit sum, own, edit values, factor) } else { 0 }

  for at in done..sum.size by tile_size {
    invariant every i in at..sum.size { sum[i] == old sum[i] and values[i] == old values[i] }
    invariant every i in 0..min(at, sum.size) {
      is_absorbed(sum[i], group, old sum[i], factor, old values[i]) and values[i] == 0
    }

    end = min(at + tile_size, sum.size)
    add_group(edit sum[at..end], group, [Term { values, factor }], at)
    values[at..end].fill(0)
  }
}

// Adds the terms' values from index `start` on. The vector code stops short of a broken bound, so
// that the rest can say which value it was.
fn add_group(edit tile: [Int], group: Group, terms: [Term], start: Size) fails BrokenBound {
  proved require have_items(terms, start + tile.size)
  proved require group.suits(terms), terms.size <= group_size
  claim succeeds
    == every i in 0..tile.size { keeps_bounds(group.own, old tile[i], terms, start + i) }
  claim if fails broken { start <= broken.index < start + tile.size }
  claim if succeeds {
    every i in 0..tile.size {
      is_sum(tile[i], group.bound, group.own, old tile[i], terms, start + i)
    }
  }

  done = match group.cut {
    some(cut) => add_rows(edit tile, cut, terms, start)
    none => add_plain_rows(edit tile, group.own, terms, start)
  }

  prove every i in 0..done {
    is_sum(tile[i], group.bound, group.own, old tile[i], terms, start + i)
  } by {
    sum_is_within_reach(group.own, old tile[i], terms, start + i)
  }

  for at in done..tile.size {
    invariant every i in at..tile.size { tile[i] == old tile[i] }
    invariant every i in 0..at {
      is_sum(tile[i], group.bound, group.own, old tile[i], terms, start + i)
    }

    proof sum_is_within_reach(group.own, tile[at], terms, start + at)
    tile[at] = add_item(group.own, tile[at], terms, start + at)
  }
}

inline fn add_item(own: Factor?, held: Int, terms: [Term], at: Size) -> Residue fails BrokenBound {
  proved require have_items(terms, at + 1)
  claim succeeds == keeps_bounds(own, held, terms, at)
  claim if fails broken { broken.index == at }
  claim if succeeds { congruent(result, exact_sum(own, held, terms, at)) }

  var sum: Residue = 0
  if own is some(factor) { sum = factor.add(held, sum, false, at) }
  for index, term in terms {
    invariant is_sum(sum, max_magnitude, own, held, terms[..index], at)

    sum = term.factor.add(term.values[at], sum, true, at)
  }

  sum
}

fn Factor.add(self, value: Int, sum: Residue, is_in_term: Bool, index: Int) -> Residue
    fails BrokenBound {
  if value < -@bound or value > @bound { fail BrokenBound { is_in_term, index, value } }
  field.multiply_add(@multiplier, value, sum)
}

// The largest magnitude that the exact sum can have.
spec fn reach_of(own: Factor?, terms: [Term]) -> Int {
  claim result >= 0

  (if own is some(factor) { factor.exact_reach() } else { 0 })
    + terms.sum(term => term.factor.exact_reach())
}

// Plain integers are added exactly when their sum can't wrap the field.
spec fn Group.suits(self, terms: [Term]) -> Bool {
  (@cut is none) == (reach_of(@own, terms) <= max_magnitude)
    and @bound == min(reach_of(@own, terms), max_magnitude)
    and (@cut is not some(cut) or cut.are_cut_from(@own, terms))
}

fn Group.of(own: Factor?, terms: [Term]) -> Group {
  proved require terms.size <= group_size
  claim result.own == own and result.suits(terms)
  claim never panics

  var reach = own?.reach() else 0
  for index, term in terms {
    invariant reach == reach_of(own, terms[..index]) and reach <= (index + 1) * (1 << 120)

    reach += term.factor.reach()
  }

  if reach <= max_magnitude { return Group { own, bound: Int(reach), cut: none } }

  var offset: Residue = 0
  if own is some(factor) { offset = field.multiply(factor.multiplier, -factor.bound) }
  for index, term in terms {
    invariant congruent(offset, -shift_of(own, terms[..index]))

    offset = field.multiply_add(term.factor.multiplier, -term.factor.bound, offset)
  }

  cut = CutFactors {
    own: own.map(factor => factor.cut()),
    terms: terms.map(term => term.factor.cut()),
    offset: unsigned(offset),
  }

  Group { own, bound: max_magnitude, cut }
}

// The largest magnitude of a value times the multiplier.
fn Factor.reach(self) -> i128 { i128(@multiplier.abs()) * @bound }

fn Factor.cut(self) -> CutFactor {
  claim result.whole == self

  CutFactor {
    whole: self,
    for_low: limbs(@multiplier),
    for_high: limbs(field.multiply(@multiplier, 1 << 32)),
  }
}

fn unsigned(residue: Residue) -> u64 {
  u64(if residue < 0 { residue + prime } else { residue })
}

fn limbs(multiplier: Residue) -> [u32; 3] {
  claim are_limbs_of(result, multiplier)

  bits = unsigned(multiplier)
  mask: u64 = (1 << limb_bits) - 1
  [u32(bits & mask), u32((bits >> limb_bits) & mask), u32(bits >> (2 * limb_bits))]
}

// Does whole rows until one breaks a bound, and returns the number of items that it did.
simd fn add_rows(edit tile: [Int], cut: CutFactors, terms: [Term], start: Size) -> Size {
  require terms.size == cut.terms.size
  spec own = cut.own?.whole
  proved require have_items(terms, start + tile.size)
  proved require cut.are_cut_from(own, terms), terms.size <= group_size
  claim result <= tile.size and every i in result..tile.size { tile[i] == old tile[i] }
  claim every i in 0..result {
    is_sum(tile[i], max_magnitude, own, old tile[i], terms, start + i)
  }

  var at: Size = 0
  while at + lanes <= tile.size {
    invariant at <= tile.size and every i in at..tile.size { tile[i] == old tile[i] }
    invariant every i in 0..at {
      is_sum(tile[i], max_magnitude, own, old tile[i], terms, start + i)
    }

    var sums = [[u64(0); lanes]; 3], signs = [u64(0); lanes]
    prefetch_row(tile, at)
    if cut.own is some(factor) { factor.add_row(tile[at..at + lanes], edit sums, edit signs) }
    for index, term in terms {
      invariant every k in 0..lanes {
        if signs[k] < top_bit {
          lane_holds(sums, k, own, tile[at + k], terms[..index], start + at + k)
        }
      }

      prefetch_row(term.values, start + at)
      values = term.values[start + at..start + at + lanes]
      cut.terms[index].add_row(values, edit sums, edit signs)
      prove every k in 0..lanes {
        if signs[k] < top_bit {
          lane_holds(sums, k, own, tile[at + k], terms[..index + 1], start + at + k)
        }
      } by {
        one_more_term(own, tile[at + k], terms, index, start + at + k)
      }
    }

    if has_top_bit(signs) { break }

    var row = [u64(0); lanes]
    for k in 0..lanes { row[k] = sums[0][k] +% max_magnitude +% cut.offset }
    for k in 0..lanes { row[k] = join_limbs(row[k], sums[1][k], sums[2][k]) }

    for k in 0..lanes { tile[at + k] = Int.wrap(row[k]) -% max_magnitude }
    at += lanes
  }

  at
}

// Adds to the sums for the three limbs, and sets a top bit in `signs` if a value is out of bounds.
inline fn CutFactor.add_row(self, values: [Int], edit sums: [Row; 3], edit signs: Row) {
  require values.size == lanes
  claim every k in 0..lanes {
    if signs[k] < top_bit {
      old signs[k] < top_bit and @has_added(values[k], old sums, sums, k)
    }
  }

  bound = u64(@whole.bound)
  var shifted = [u64(0); lanes]
  for k in 0..lanes { shifted[k] = u64.wrap(values[k]) +% bound }

  // A value that's out of bounds makes one of these wrap.
  for k in 0..lanes { signs[k] |= shifted[k] | (2 *% bound -% shifted[k]) }

  @add_products(0, shifted, edit sums[0])
  @add_products(1, shifted, edit sums[1])
  @add_products(2, shifted, edit sums[2])

  prove every k in 0..lanes {
    if signs[k] < top_bit { @has_added(values[k], old sums, sums, k) }
  } by {
    prove @whole.allows(values[k]) and shifted[k] == values[k] + @whole.bound
    prove every limb in 0..3 {
      sums[limb][k] == old sums[limb][k] +% @limb_product(limb, shifted[k])
    }

    limb_products_add_up(self, values[k])
  }
}

inline fn CutFactor.add_products(self, limb: Int, shifted: Row, edit sums: Row) {
  require 0 <= limb < 3
  claim every k in 0..lanes { sums[k] == old sums[k] +% @limb_product(limb, shifted[k]) }

  for k in 0..lanes { sums[k] = sums[k] +% @limb_product(limb, shifted[k]) }
}

// Like `add_rows`, for a sum that can't wrap the field.
simd fn add_plain_rows(edit tile: [Int], own: Factor?, terms: [Term], start: Size) -> Size {
  proved require have_items(terms, start + tile.size)
  proved require reach_of(own, terms) <= max_magnitude
  claim result <= tile.size and every i in result..tile.size { tile[i] == old tile[i] }
  claim every i in 0..result { is_plain_sum(tile[i], own, old tile[i], terms, start + i) }

  var at: Size = 0
  while at + lanes <= tile.size {
    var row = [0; lanes], signs = [u64(0); lanes]
    prefetch_row(tile, at)
    if own is some(factor) { factor.add_row(tile[at..at + lanes], edit row, edit signs) }
    for index, term in terms {
      invariant every k in 0..lanes {
        if signs[k] < top_bit {
          is_plain_sum(row[k], own, tile[at + k], terms[..index], start + at + k)
        }
      }

      spec (row_before, signs_before) = (row, signs)
      prefetch_row(term.values, start + at)
      term.factor.add_row(term.values[start + at..start + at + lanes], edit row, edit signs)
      prove every k in 0..lanes {
        if signs[k] < top_bit {
          is_plain_sum(row[k], own, tile[at + k], terms[..index + 1], start + at + k)
        }
      } by {
        one_more_term(own, tile[at + k], terms, index, start + at + k)
        sum_is_within_reach(own, tile[at + k], terms[..index + 1], start + at + k)
      }
    }

    if has_top_bit(signs) { break }
    for k in 0..lanes { tile[at + k] = row[k] }
    at += lanes
  }

  at
}

// Like `add_plain_rows` with one term, whose rows are cleared as they're done.
simd fn absorb_plain_rows(
  edit sum: [Int],
  own: Factor,
  edit values: [Int],
  factor: Factor,
) -> Size {
  require values.size == sum.size
  spec terms = [Term { values: old values, factor }]
  proved require reach_of(own, terms) <= max_magnitude
  claim result <= sum.size
  claim every i in result..sum.size { sum[i] == old sum[i] and values[i] == old values[i] }
  claim every i in 0..result {
    is_plain_sum(sum[i], own, old sum[i], terms, i) and values[i] == 0
  }

  var at: Size = 0
  while at + lanes <= sum.size {
    invariant every i in at..sum.size { sum[i] == old sum[i] and values[i] == old values[i] }

    var row = [0; lanes], signs = [u64(0); lanes]
    prefetch_row(sum, at)
    prefetch_row(values, at)
    own.add_row(sum[at..at + lanes], edit row, edit signs)
    factor.add_row(values[at..at + lanes], edit row, edit signs)

    if has_top_bit(signs) { break }
    prove every k in 0..lanes { is_plain_sum(row[k], own, sum[at + k], terms, at + k) } by {
      sum_is_within_reach(own, sum[at + k], terms, at + k)
    }

    for k in 0..lanes { sum[at + k] = row[k] }
    for k in 0..lanes { values[at + k] = 0 }
    at += lanes
  }

  at
}

// The sum only wraps if a value is out of bounds, and then the row isn't used.
inline fn Factor.add_row(self, values: [Int], edit row: [Int; lanes], edit signs: Row) {
  require values.size == lanes
  claim every k in 0..lanes {
    if signs[k] < top_bit { old signs[k] < top_bit and @allows(values[k]) }
  }

  claim every k in 0..lanes {
    (row[k] - old row[k] - @multiplier * values[k]) % (1 << 64) == 0
  }

  bound = u64(@bound)
  for k in 0..lanes {
    signs[k] |= (bound +% u64.wrap(values[k])) | (bound -% u64.wrap(values[k]))
  }

  for k in 0..lanes { row[k] = row[k] +% @multiplier *% values[k] }
}

inline fn has_top_bit(row: Row) -> Bool {
  claim result or every k in 0..lanes { row[k] < top_bit }

  var bits: u64 = 0
  for k in 0..lanes { bits |= row[k] }
  (bits >> 63) != 0
}

inline fn prefetch_row(values: [Int], at: Size) {
  values.prefetch(at + prefetch_distance)
  values.prefetch(at + prefetch_distance + lanes / 2)
}

inline fn CutFactor.limb_product(self, limb: Int, value: u64) -> u64 {
  (value & 0xffff_ffff) * u64(@for_low[limb]) +% (value >> 32) * u64(@for_high[limb])
}

// Returns low + middle * 2^21 + high * 2^42 modulo the prime, from 0 up.
inline fn join_limbs(low: u64, middle: u64, high: u64) -> u64 {
  claim if low < 1 << 62 {
    result < prime and congruent(result, joined(low, middle, high))
  }

  sum = low +% shift_in_field(middle, limb_bits) +% shift_in_field(high, 2 * limb_bits)
  folded = (sum & low_61_bits) + (sum >> 61)
  (folded + ((folded + 1) >> 61)) & low_61_bits
}

// 2^61 is 1 in this field, so the bits that pass it come back in at the bottom.
inline fn shift_in_field(number: u64, bits: Int) -> u64 {
  proved require bits == limb_bits or bits == 2 * limb_bits
  claim result < 1 << 62 and congruent(result, number * (1 << bits))

  ((number <<% bits) & low_61_bits) +% (number >> (61 - bits))
}
