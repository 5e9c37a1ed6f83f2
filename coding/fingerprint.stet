// A 64-bit summary of a vector, by which two workers' partial sums are compared.
//
// Each item is scrambled together with its index, to give its *mark*, and the marks are added up.
// So a vector's stretches can be done in any order, on any thread. At one index no two values have
// the same mark, so a change to one item always shows. Other changes only cancel by chance, since
// marks aren't linear in the values or the indexes. But there's no secret, so a miss can be
// crafted.
part proofs/fingerprint

import splitmix

const lanes = 16
const prefetch_distance = 256

// The fingerprint of the stretch of a vector that begins at index `start`.
pub spec fn of(values: [Int], start: Int) -> Int { marks(values, start, values.size) % (1 << 64) }

// The sum of the marks of the first `count` values.
spec fn marks(values: [Int], start: Int, count: Int) -> Int {
  claim result >= 0

  range_list(0, count).sum(at => mark_at(values.get(at) else 0, start + at))
}

spec fn mark_at(value: Int, index: Int) -> Int {
  splitmix.mix(low_bits(value) +% key_of(low_bits(index)))
}

spec fn low_bits(number: Int) -> u64 { u64(number.floor_mod(1 << 64)) }

inline fn key_of(index: u64) -> u64 { index *% splitmix.increment }

inline fn mark(value: Int, key: u64) -> u64 { splitmix.mix(u64.wrap(value) +% key) }

// Adds the next stretch of a vector to the fingerprint of what came before it.
pub fn extend(edit so_far: u64, values: [Int], start: Size) {
  so_far = so_far +% of_stretch(values, start)
}

pub simd fn of_stretch(values: [Int], start: Size) -> u64 {
  claim result == of(values, start)
  claim never panics

  var sums = [u64(0); lanes], keys = [u64(0); lanes], at: Size = 0
  for k in 0..lanes { keys[k] = key_of(u64(start + k)) }
  while at + lanes <= values.size {
    invariant at <= values.size and (sums.sum() - marks(values, start, at)) % (1 << 64) == 0
    invariant every k in 0..lanes { keys[k] == key_of(u64(start + at + k)) }

    values.prefetch(at + prefetch_distance)
    values.prefetch(at + prefetch_distance + lanes / 2)
    for k in 0..lanes {
      invariant (sums.sum() - marks(values, start, at + k)) % (1 << 64) == 0

      // Without this step and the one like it below, the proof takes half a minute to find.
      proof one_more_mark(values, start, at + k, keys[k])
      sums[k] = sums[k] +% mark(values[at + k], keys[k])
    }

    for k in 0..lanes { keys[k] = keys[k] +% key_of(lanes) }
    at += lanes
  }

  var sum: u64 = 0
  for k in 0..lanes {
    invariant sum == sums[..k].sum() % (1 << 64)

    sum = sum +% sums[k]
  }

  for i in at..values.size {
    invariant sum == marks(values, start, i) % (1 << 64)

    proof one_more_mark(values, start, i, key_of(u64(start + i)))
    sum = sum +% mark(values[i], key_of(u64(start + i)))
  }

  sum
}
