import random
import ./coding/field
import ./plan { Config }

fn round_of(
  partition_bounds: [Int],
  vector_size: Size,
  overlap: Size,
  compare_holders: Bool = false,
  weights: List<Int>? = none,
) -> Round {
  config = Config { partition_bounds, vector_size, work_budget: overlap + 1, compare_holders }
  id = RoundId { run: tasks.Notify.new(), number: 1 }
  Round.new(id, overlap, Frozen.of(Plan.new(config)), weights.map(given => Frozen.of(given)))
}

// Each test runs with and without weights, since it's the unweighted sums that are tested.
fn sample_round(overlap: Size = 1) -> Round {
  choices: List<List<Int>?> = [none, [0, 0, 0], [5, -7, 2]]
  round_of([10, 20, 30], 2, overlap, weights: choices[each(0..3)])
}

test "each partial sum is held to its own partition's bound" {
  round = sample_round()
  expect round.partitions(2) == [2, 0]
  expect round.encode(2, [[30, -30], [10, -10]]) succeeds
  expect round.encode(2, [[30, -30], [10, -11]]) fails :out_of_bounds(0, 1, -11)
  expect round.encode(2, [[31, -30], [10, -10]]) fails :out_of_bounds(2, 0, 31)
}

test "a partial sum of the wrong size is refused" {
  expect sample_round().encode(0, [[1, 2], [3]]) fails :wrong_size(1, 1)
  expect sample_round().encode(0, [[1, 2, 3], [4, 5]]) fails :wrong_size(0, 3)
}

test "a refused partial sum can be reported as a fault" {
  expect BadPartialSum.out_of_bounds(0, 1, -11).as_fault(2)
    == Fault { worker: 2, partition: 0, reason: :out_of_bounds(1, -11) }
  expect "{BadPartialSum.wrong_size(1, 3).as_fault(0)}"
    == "worker 0, partition 1: partition 1 has 3 items, which isn't vector_size"
}

fn Encoder.encode(edit self, round: Round, partial_sums: [[Int]]) -> Reply {
  @begin(round)
  for at, values in partial_sums {
    expect @next_partition() == round.partitions(@worker)[at]
    expect @buffer().all(value => value == 0)
    @buffer().copy_from(values)
    @accept()
  }

  expect @partitions_left() == 0
  @finish()
}

test "an Encoder's replies are those of encode, even after it abandons one" (seed: u32) {
  var rng = random.new(seed)
  workers = rng.below(12) + 1
  (worker, size) = (rng.below(workers), rng.below(40))
  bounds = List.filled_by(workers, _ => (field.max_magnitude / workers) >> (20 * rng.below(3)))
  var encoder = Encoder.new(worker)
  (compare_holders, is_weighted) = (each(false, true), each(false, true))
  for _ in 0..3 {
    weights: List<Int>? = if is_weighted {
      bounds.map(bound => (rng.below(3) - 1) * (field.max_magnitude / workers / bound))
    } else {
      none
    }

    round = round_of(bounds, size, rng.below(workers), compare_holders, weights)
    sums = round.partitions(worker)
      .map(at => List.filled_by(size, _ => rng.below(2 * bounds[at] + 1) - bounds[at]))

    done = rng.below(sums.size) + 1
    encoder.begin(round)
    for at in 0..done {
      encoder.buffer().copy_from(sums[at])
      if at < done - 1 { encoder.accept() }
    }

    expect encoder.abandon() == done

    slices = sums.map(sum => sum[..])
    (stepwise, at_once) = (encoder.encode(round, slices), round.encode(worker, slices))
    expect stepwise.values == at_once.values and stepwise.fingerprints == at_once.fingerprints
    expect at_once.fingerprints
      == if compare_holders and round.overlap > 0 {
        sums.map(sum => fingerprint.of_stretch(sum, 0))
      } else {
        []
      }
  }
}

test "an Encoder holds each partial sum to its own partition's bound" {
  var encoder = Encoder.new(2)
  round = sample_round(each(0..3))
  var sums = [[30, -30], [10, -10], [20, -20]]
  expect encoder.encode(round, sums[..=round.overlap].map(sum => sum[..])) succeeds

  at = each(0..=round.overlap)
  sums[at][1] -= 1
  (partition, value) = ((2 + at) % 3, sums[at][1])
  _ = encoder.encode(round, sums[..=round.overlap].map(sum => sum[..])) catch bad {
    expect bad == :out_of_bounds(partition, 1, value)
    return
  }

  panic("the broken bound is refused")
}
