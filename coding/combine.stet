// Weighted sums of long vectors over the field. Encoding and decoding are both such a sum.
//
// Each value is read once, where it lies, and is tested against its bound as it's multiplied. The
// work goes a tile at a time, so that the output stays in the cache while every vector is added.
import ./field { Residue, max_magnitude, prime }

const lanes = 16
const tile_size = 2048
const items_per_thread = 32 * tile_size
const prefetch_distance = 128

// A processor can only read ahead in so many vectors at once. This also keeps a lane's sums of
// products below 2^57, so that they needn't be reduced until the group is done.
const group_size = 8

const limb_bits = 21
const low_61_bits: u64 = prime

pub type Bound = Int where 0 <= it <= max_magnitude

pub data Term { values: [Int], weight: Residue, bound: Bound }

// Some value's magnitude is above its term's bound.
pub data BrokenBound {}

// Vector instructions multiply only 32 bits by 32. So a value is shifted up by its bound to make it
// positive, and is cut in two halves. Each half has its own weight, which is cut in three limbs.
type CutTerm { values: [Int], bound: u64, for_low: [u32; 3], for_high: [u32; 3] }

// The offset cancels what the shifts by the bounds add to the sum.
type Group { terms: List<CutTerm>, offset: u64 }

// Sets each item of `out` to the weighted sum of the terms' values at its index. After a failure,
// `out` holds nothing of use.
pub fn combine(terms: [Term], edit out: [Int]) fails BrokenBound {
  require terms.all(term => term.values.size == out.size)

  if terms.is_empty() { out.fill(0) }

  var groups = List<Group>()
  for some_terms in terms.chunks(group_size) { groups.push(Group.of(some_terms)) }

  rows_end = out.size - out.size % lanes
  out[..rows_end].parallel_chunks(items_per_thread, (start, edit part) => {
    for at in 0..part.size by tile_size {
      edit tile = part[at..min(at + tile_size, part.size)]
      for index, group in groups {
        if not add_group(group, start + at, edit tile, is_first: index == 0) { fail BrokenBound {} }
      }
    }
  })

  for at in rows_end..out.size { out[at] = combine_one(terms, at) }
}

fn combine_one(terms: [Term], at: Int) -> Residue fails BrokenBound {
  var sum: Residue = 0
  for term in terms {
    value = term.values[at]
    if value < -term.bound or value > term.bound { fail BrokenBound {} }
    sum = field.multiply_add(term.weight, value, sum)
  }

  sum
}

fn Group.of(terms: [Term]) -> Group {
  var cut_terms = List<CutTerm>(), offset: Residue = 0
  for term in terms {
    offset = field.multiply_add(term.weight, -term.bound, offset)
    cut_terms.push(CutTerm {
      values: term.values,
      bound: u64(term.bound),
      for_low: limbs(term.weight),
      for_high: limbs(field.multiply(term.weight, 1 << 32)),
    })
  }

  Group { terms: cut_terms, offset: unsigned(offset) }
}

fn unsigned(residue: Residue) -> u64 {
  u64(if residue < 0 { residue + prime } else { residue })
}

fn limbs(weight: Residue) -> [u32; 3] {
  bits = unsigned(weight)
  mask: u64 = (1 << limb_bits) - 1
  [u32(bits & mask), u32((bits >> limb_bits) & mask), u32(bits >> (2 * limb_bits))]
}

// Adds the group's weighted values, from index `start` on, to the residues in `tile`. Returns
// whether they were all within their bounds. The first group overwrites the tile, since clearing it
// beforehand would wait for memory with nothing else to do.
simd fn add_group(group: Group, start: Size, edit tile: [Int], is_first: Bool) -> Bool {
  require tile.size % lanes == 0

  var signs = [u64(0); lanes], at: Size = 0
  while at + lanes <= tile.size {
    // These are the sums for the three limbs.
    var low = [u64(0); lanes], middle = [u64(0); lanes], high = [u64(0); lanes]
    if not is_first {
      for k in 0..lanes { low[k] = u64.wrap(tile[at + k]) }
    }

    for k in 0..lanes { low[k] = low[k] +% max_magnitude +% group.offset }
    tile.prefetch(at + prefetch_distance)
    tile.prefetch(at + prefetch_distance + lanes / 2)

    for term in group.terms {
      values = term.values[start + at..start + at + lanes]
      term.values.prefetch(start + at + prefetch_distance)
      term.values.prefetch(start + at + prefetch_distance + lanes / 2)

      var shifted = [u64(0); lanes]
      for k in 0..lanes { shifted[k] = u64.wrap(values[k]) +% term.bound }

      // A value that's out of bounds makes one of these wrap, which sets its top bit.
      for k in 0..lanes { signs[k] |= shifted[k] | (2 *% term.bound -% shifted[k]) }

      for k in 0..lanes { low[k] = low[k] +% term.limb_product(0, shifted[k]) }
      for k in 0..lanes { middle[k] = middle[k] +% term.limb_product(1, shifted[k]) }
      for k in 0..lanes { high[k] = high[k] +% term.limb_product(2, shifted[k]) }
    }

    for k in 0..lanes { low[k] = join_limbs(low[k], middle[k], high[k]) }
    for k in 0..lanes { tile[at + k] = Int.wrap(low[k]) -% max_magnitude }
    at += lanes
  }

  signs.all(bits => (bits >> 63) == 0)
}

inline fn CutTerm.limb_product(self, limb: Int, value: u64) -> u64 {
  (value & 0xffff_ffff) * u64(@for_low[limb]) +% (value >> 32) * u64(@for_high[limb])
}

// Returns low + middle * 2^21 + high * 2^42 modulo the prime, from 0 up.
inline fn join_limbs(low: u64, middle: u64, high: u64) -> u64 {
  sum = low +% shift_in_field(middle, limb_bits) +% shift_in_field(high, 2 * limb_bits)
  folded = (sum & low_61_bits) + (sum >> 61)
  (folded + ((folded + 1) >> 61)) & low_61_bits
}

// 2^61 is 1 in this field, so the bits that pass it come back in at the bottom.
inline fn shift_in_field(number: u64, bits: Int) -> u64 {
  ((number <<% bits) & low_61_bits) +% (number >> (61 - bits))
}
