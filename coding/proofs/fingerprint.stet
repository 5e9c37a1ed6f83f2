// Why a fingerprint can be made a stretch at a time, and always shows a change to one item.
part of fingerprint

proof fn one_more_mark(values: [Int], start: Size, at: Size, key: u64) {
  require at < values.size, key == key_of(u64(start + at))
  claim marks(values, start, at + 1) == marks(values, start, at) + mark(values[at], key)
}

proof fn marks_add_up(values: [Int], start: Int, from: Int, to: Int, count: Int) {
  require 0 <= from, 0 <= count, from + count <= to <= values.size
  decreases count
  claim marks(values, start, from + count)
    == marks(values, start, from) + marks(values[from..to], start + from, count)

  if count > 0 { marks_add_up(values, start, from, to, count - 1) }
}

pub proof fn stretches_add_up(values: [Int], start: Int, middle: Int, end: Int) {
  require 0 <= middle <= end <= values.size
  claim of(values[..end], start)
    == (of(values[..middle], start) + of(values[middle..end], start + middle)) % (1 << 64)

  marks_add_up(values, start, middle, end, end - middle)
}

pub spec fn differ_in_one_item(a: [Int], b: [Int]) -> Bool {
  any changed in 0..a.size { differ_only_at(a, b, changed) }
}

// A proof's integers have no limit, so this says that the two differ in their 64 bits.
spec fn differ_only_at(a: [Int], b: [Int], changed: Int) -> Bool {
  0 <= changed < a.size == b.size
    and low_bits(a[changed]) != low_bits(b[changed])
    and every at in 0..a.size { at == changed or a[at] == b[at] }
}

pub proof fn one_change_shows(a: [Int], b: [Int]) {
  claim if differ_in_one_item(a, b) { of(a, 0) != of(b, 0) }

  prove every changed in 0..a.size {
    if differ_only_at(a, b, changed) { of(a, 0) != of(b, 0) }
  } by {
    change_shows(a, b, changed)
  }
}

proof fn change_shows(a: [Int], b: [Int], changed: Int) {
  require differ_only_at(a, b, changed)
  claim of(a, 0) != of(b, 0)

  key = key_of(low_bits(changed))
  mixing_loses_nothing(low_bits(a[changed]) +% key, low_bits(b[changed]) +% key)
  sum_differs_at(
    range_list(0, a.size),
    changed,
    at => mark_at(a.get(at) else 0, at),
    at => mark_at(b.get(at) else 0, at),
  )
}

// Each step of `splitmix.mix` can be undone.
proof fn mixing_loses_nothing(a: u64, b: u64) {
  require a != b
  claim splitmix.mix(a) != splitmix.mix(b)

  mixing_is_undone(a)
  mixing_is_undone(b)
}

const first_factor: u64 = 0xbf58_476d_1ce4_e5b9
const first_inverse: u64 = 0x96de_1b17_3f11_9089
const second_factor: u64 = 0x94d0_49bb_1331_11eb
const second_inverse: u64 = 0x3196_42b2_d24d_8ec3

spec fn shifted_in(n: u64, bits: Int) -> u64 {
  require 27 <= bits <= 31

  n ^ (n >> bits)
}

spec fn shifted_out(n: u64, bits: Int) -> u64 {
  require 27 <= bits <= 31

  n ^ (n >> bits) ^ (n >> (2 * bits))
}

proof fn mixing_is_undone(n: u64) {
  claim shifted_out(
    shifted_out(shifted_out(splitmix.mix(n), 31) *% second_inverse, 27) *% first_inverse,
    30,
  ) == n

  once = shifted_in(n, 30) *% first_factor
  twice = shifted_in(once, 27) *% second_factor

  // These are the five steps, from the last to the first.
  shifts_are_undone(twice)
  product_is_undone(shifted_in(once, 27), second_factor, second_inverse)
  shifts_are_undone(once)
  product_is_undone(shifted_in(n, 30), first_factor, first_inverse)

  // Mixing begins with a shift, so that is the last thing to undo.
  shifts_are_undone(n)
}

proof fn shifts_are_undone(n: u64) {
  claim shifted_out(shifted_in(n, 27), 27) == n
  claim shifted_out(shifted_in(n, 30), 30) == n
  claim shifted_out(shifted_in(n, 31), 31) == n
}

proof fn product_is_undone(n: u64, factor: u64, inverse: u64) {
  require factor *% inverse == 1
  claim n *% factor *% inverse == n

  (wraps, inverse_wraps) = (n * factor / (1 << 64), factor * inverse / (1 << 64))
  prove (n *% factor) * inverse == n + (n * inverse_wraps - wraps * inverse) * (1 << 64)
}
