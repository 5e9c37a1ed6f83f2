import ./plan { Config }

fn sample_round() -> Round {
  config = Config { partition_bounds: [10, 20, 30], vector_size: 2, work_budget: 2 }
  Round.new(RoundId { run: tasks.Notify.new(), number: 1 }, 1, Frozen.of(Plan.new(config)))
}

test "each partial sum is held to its own partition's bound" {
  round = sample_round()
  expect round.partitions(2) == [2, 0]
  expect round.encode(2, [[30, -30], [10, -10]]) succeeds
  expect round.encode(2, [[30, -30], [10, -11]]) fails :out_of_bounds(0, 1, -11)
  expect round.encode(2, [[31, -30], [10, -10]]) fails :out_of_bounds(2, 0, 31)
}

test "a partial sum of the wrong size is refused" {
  expect sample_round().encode(0, [[1, 2], [3]]) fails :wrong_size(1, 1)
  expect sample_round().encode(0, [[1, 2, 3], [4, 5]]) fails :wrong_size(0, 3)
}
