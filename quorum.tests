import random
import tasks
import ./plan { Config, Plan }
import ./round { RoundId }

const most_in_total = (1 << 60) - 1

fn plain_total(partial_sums: [List<Int>]) -> List<Int> {
  List.filled_by(partial_sums[0].size, at => partial_sums.sum(values => values[at]))
}

// With these weights, each partition may fill its part of the field.
fn bounds_for(weights: [Int]) -> List<Int> {
  weights.map(weight => Int(i128(most_in_total / weights.size) / max(i128(weight).abs(), 1)))
}

// The overlap is just enough for the workers that aren't present. The bounds fill the field.
fn quorum_of(present: [Int], partial_sums: [List<Int>], weights: List<Int>? = none) -> Quorum {
  workers = partial_sums.size
  plan = Plan.new(Config {
    partition_bounds: if weights is some(given) {
      bounds_for(given)
    } else {
      List.filled(workers, most_in_total / workers)
    },
    vector_size: partial_sums[0].size,
    work_budget: workers,
  })

  id = RoundId { run: tasks.Notify.new(), number: 1 }
  round =
    Round.new(id, workers - present.size, Frozen.of(plan), weights.map(given => Frozen.of(given)))
  replies = present.map(worker => {
    round.encode(worker, round.partitions(worker).map(partition => partial_sums[partition][..]))
  })

  Quorum.new(round, replies)
}

// A third of the items add up to the largest total, and a third to the smallest.
fn any_partial_sums(edit rng: random.Rng, workers: Int, size: Size) -> List<List<Int>> {
  bound = most_in_total / workers
  List.filled_by(workers, _ => {
    List.filled_by(size, at => [bound, -bound, rng.below(2 * bound + 1) - bound][at % 3])
  })
}

test "the total is the plain sum, for every set of up to 8 workers that may be missing" {
  workers = each(1..=8)
  var rng = random.new(workers)
  partial_sums = any_partial_sums(edit rng, workers, 19)
  everyone = List.filled_by(workers, worker => worker)
  for set in 1..1 << workers {
    quorum = quorum_of(everyone.filter(worker => ((set >> worker) & 1) == 1), partial_sums)
    expect quorum.total() == plain_total(partial_sums)
    expect quorum.missing() == everyone.filter(worker => ((set >> worker) & 1) == 0)
    expect quorum.into_total(_ => {}) == plain_total(partial_sums)
  }
}

fn expect_exact_total(seed: u32, workers: Int, overlap: Int, size: Size) {
  var rng = random.new(seed), order = List.filled_by(workers, worker => worker)
  rng.shuffle(edit order)
  partial_sums = any_partial_sums(edit rng, workers, size)
  quorum = quorum_of(order[overlap..], partial_sums)
  expect quorum.total() == plain_total(partial_sums)
  expect quorum.into_total(_ => {}) == plain_total(partial_sums)
}

test "the total is the plain sum, in any order of replies" (
  seed: u32,
  count: u8,
  overlap: u8,
  size: u8,
) {
  workers = Int(count) % 24 + 1
  expect_exact_total(seed, workers, Int(overlap) % workers, size % 40)
}

test "the total is the plain sum for hundreds of workers" {
  expect_exact_total(1, 300, each(0, 12), 17)
}

// It may be 0, small, large or too large for the field.
fn any_weight(edit rng: random.Rng) -> Int {
  large = rng.below(1 << rng.below(62))
  [0, rng.below(7) - 3, large, -large, Int.min_value(), Int.max_value()][rng.below(6)]
}

test "the total is the weighted sum, for every set of up to 6 workers that may be missing" (
  seed: u32,
) {
  var rng = random.new(seed)
  workers = rng.below(6) + 1
  weights = List.filled_by(workers, _ => any_weight(edit rng))

  // A third of the items add up to the largest total, and a third to the smallest.
  bounds = bounds_for(weights)
  partial_sums = List.filled_by(workers, partition => {
    (bound, sign) = (bounds[partition], if weights[partition] < 0 { -1 } else { 1 })
    List.filled_by(19, at => sign * [bound, -bound, rng.below(2 * bound + 1) - bound][at % 3])
  })

  var expected = List.filled(19, 0)
  for partition, values in partial_sums {
    for at, value in values { expected[at] += weights[partition] * value }
  }

  everyone = List.filled_by(workers, worker => worker)
  for set in 1..1 << workers {
    quorum = quorum_of(everyone.filter(worker => ((set >> worker) & 1) == 1), partial_sums, weights)
    expect quorum.total() == expected
    expect quorum.into_total(_ => {}) == expected
  }
}

test "a total overwrites what its buffer held" {
  var total = [7, 7]
  quorum_of([2, 0], [[1, -2], [30, -40], [500, 600]]).write_total(edit total)
  expect total == [531, 558]
}

test "a total in place drops the replies that it doesn't read first, and keeps one" {
  var dropped = List<List<Int>>()
  quorum = quorum_of([0, 1, 2, 4, 5, 7], List.filled(8, [1]))
  expect quorum.into_total(workers => dropped.push(workers.sorted())) == [8]
  expect dropped == [[2, 7], [1, 4, 5]]
}
