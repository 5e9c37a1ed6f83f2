import random

fn plain_fingerprint(values: [Int], start: Size) -> u64 {
  var sum: u64 = 0
  for at, value in values {
    sum = sum +% splitmix.mix(u64.wrap(value) +% u64(start + at) *% splitmix.increment)
  }

  sum
}

test "it agrees with the plain version, however a vector is cut" (seed: u32, size: u8, start: u32) {
  var rng = random.new(seed)
  values = List.filled_by(size, _ => Int.wrap(rng.next()))
  cut = rng.below(values.size + 1)
  expect of_stretch(values, start) == plain_fingerprint(values, start)
  expect of_stretch(values[..cut], 0) +% of_stretch(values[cut..], cut) == of_stretch(values, 0)
}

test "a change to any bit of any item shows" {
  var values = List.filled(2 * lanes + 3, 0)
  original = of_stretch(values, 0)
  for at in 0..values.size {
    for bit in 0..64 {
      values[at] = Int.wrap(u64(1) << bit)
      expect of_stretch(values, 0) != original
    }

    values[at] = 0
  }
}

// Adding `step` at one index and taking it away at another is missed if both move the fingerprint
// equally. So is a swap. These indexes make 8.6 billion pairs, for each step.
test "no two items' changes cancel, whether they're small or in high bits" {
  (value, step) = (each(0, -1 << 59), each(1, 1 << 16, 1 << 32, 1 << 48, 1 << 59, 1 << 60))
  var moves = Set<u64>()
  for index in 0..1 << 17 {
    expect moves.add(of_stretch([value + step], index) -% of_stretch([value], index))
  }
}

// Sums of each item times a polynomial in its index miss some of these, such as 1, -2 and 1.
test "all the small changes to a few items give different fingerprints, however they're spaced" {
  gap = each(1, lanes, 2048)
  var seen = Set<u64>()
  for pattern in 0..5.pow(7) {
    var sum: u64 = 0
    for at in 0..7 {
      sum = sum +% of_stretch([pattern / 5.pow(at) % 5 - 2], at * gap)
    }

    expect seen.add(sum)
  }
}
