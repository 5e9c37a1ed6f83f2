// Plays rounds that weight their partitions, on a simulated clock. A round's input is the number of
// its call.
import sim
import tasks
import ./gradsum { BadWeights, Config, Coordinator, Fault, Receipt, Round }
import ./pools { Workers, add_up, careful_config, on_pool, pool_of, usual_config, usual_sum }
import ./threads { NoTotal, Piece, Total }

fn now() -> MonotonicTime { Clock.monotonic() }

// Has these workers reply in turn, and returns what became of the last reply.
fn reply_from(
  edit lab: Coordinator,
  opened: Round,
  workers: [Int],
  sum_of: fn(Int) -> [Int; 2],
) -> Receipt {
  var last = Receipt.kept
  for worker in workers {
    expect last is :kept
    sums = opened.partitions(worker).map(partition => sum_of(partition))
    last = lab.receive(opened.encode(worker, sums.map(sum => sum[..])), now())
  }

  last
}

fn total_in(receipt: Receipt) -> List<Int>? {
  :complete(enough) = receipt else return none
  expect enough.faults == []
  enough.total()
}

test "any three workers' replies give the weighted total" {
  (weights, total) = each(([1, 1, -1, -1], [-40, 0]), ([0, 0, 0, 0], [0, 0]))
  missing = each(0..4)
  var lab = Coordinator.new(usual_config())
  opened = lab.begin_weighted_round(now(), weights)
  present = [0, 1, 2, 3].filter(worker => worker != missing)
  expect total_in(reply_from(edit lab, opened, present, usual_sum)) == total
}

test "a Coordinator's weighted sums may pass the declared bounds" {
  overlap = each(1, 0)
  var lab =
    Coordinator.new(Config { ..usual_config(), work_budget: overlap + 1, min_overlap: overlap })
  opened = lab.begin_weighted_round(now(), [3, 0, 0, 5])
  receipt = reply_from(edit lab, opened, [0, 1, 2, 3][overlap..], _ => [1000, -1000])
  expect total_in(receipt) == [8000, -8000]
}

test "a late reply doesn't bring its round's weights into the next" {
  var lab = Coordinator.new(usual_config())
  first = lab.begin_weighted_round(now(), [5, 5, 5, 5])
  second = lab.begin_weighted_round(now(), [1, 2, 3, 4])
  expect reply_from(edit lab, first, [0], usual_sum) is :late
  expect total_in(reply_from(edit lab, second, [1, 2, 3], usual_sum)) == [300, -10]

  third = lab.begin_round(now())
  expect reply_from(edit lab, second, [0], usual_sum) is :late
  expect total_in(reply_from(edit lab, third, [0, 1, 2], usual_sum)) == [100, -4]
}

test "a round that's open stays open when the next one's weights are refused" {
  var lab = Coordinator.new(usual_config())
  opened = lab.begin_round(now())
  expect reply_from(edit lab, opened, [0, 1], usual_sum) is :kept
  expect lab.begin_weighted_round(now(), [1, 2, 3]) fails :wrong_length(3, 4)
  expect lab.begin_weighted_round(now(), []) fails :wrong_length(0, 4)
  expect lab.begin_weighted_round(now(), [1, 1, 1, 1 << 51]) fails :could_wrap
  expect total_in(reply_from(edit lab, opened, [2], usual_sum)) == [100, -4]
  expect lab.begin_round(now()).id.number == opened.id.number + 1
}

type Pace = Int where 10 <= it <= 99

test "weights don't affect the assignments or the choice of overlap" (
  rounds: List<([i8; 4], [Pace; 4])>,
) {
  config = Config { ..usual_config(), work_budget: 3, min_overlap: 0, history: 4 }
  var plain = Coordinator.new(config), weighted = Coordinator.new(config)
  for at, (weights, paces) in rounds {
    start = now() + 1s * at
    one = plain.begin_round(start)
    other = weighted.begin_weighted_round(start, weights.map(weight => Int(weight)))
    for worker, pace in paces {
      expect one.partitions(worker) == other.partitions(worker)
      sums = List.filled(one.overlap + 1, [1, -1][..])
      arrival = start + 1ms * pace * sums.size
      _ = plain.receive(one.encode(worker, sums), arrival)
      _ = weighted.receive(other.encode(worker, sums), arrival)
    }
  }
}

test "a pool gives the weighted total whichever worker hangs, and then forgets the weights"
    with Workers = pool_of(usual_config()) {
  hung = each(0..4)
  on_pool(
    (_, piece, edit sum) => add_up(piece, edit sum, if piece.worker == hung { 1h } else { 10ms }),
    () => {
      expect threads.weighted_sum(Workers, 1, [2, 0, 1, 1])
        == Total { values: [90, -4], missing: [hung] }
      expect threads.sum(Workers, 2) == Total { values: [100, -4], missing: [hung] }
    },
  )
}

test "a pool's weighted sums may pass the declared bounds" {
  (overlap, is_careful) = (each(1, 0), each(false, true))
  config = Config {
    ..usual_config(),
    work_budget: overlap + 1,
    min_overlap: overlap,
    survive_faults: is_careful,
    compare_holders: is_careful,
  }

  total = with Workers = pool_of(config) {
    on_pool(
      (_, _, edit sum) => sum.copy_from([1000, -1000]),
      () => threads.weighted_sum(Workers, 1, [3, 0, 0, 5]),
    )
  }

  expect total.values == [8000, -8000] and total.faults == []
}

test "callers who sum at once each get their own weights, in any order of threads"
    with Workers = pool_of(usual_config()) {
  (first, second, plain) = simulate(
    () => on_pool(
      (_, piece, edit sum) => add_up(piece, edit sum, sim.one_of([0ms, 1ms, 50ms])),
      () => tasks.all(
        () => threads.weighted_sum(Workers, 1, [1, 0, 0, 0]).values,
        () => threads.weighted_sum(Workers, 2, [0, 0, 0, 7]).values,
        () => threads.sum(Workers, 3).values,
      ),
    )
  )

  expect first == [10, -1] and second == [280, -7] and plain == [100, -4]
}

test "a round that times out leaves its weights to no other"
    with Workers = pool_of(usual_config()) {
  totals = simulate(
    () => on_pool(
      (_, piece, edit sum) => add_up(piece, edit sum, 5ms),
      () => {
        _ = tasks.limit_waits(
          1ms * Sim.below(15),
          () => threads.weighted_sum(Workers, 1, [5, 5, 5, 5]).values,
        ) catch :interrupted {
          []
        }

        (threads.sum(Workers, 2).values, threads.weighted_sum(Workers, 3, [1, 2, 3, 4]).values)
      },
    )
  )

  expect totals.0 == [100, -4] and totals.1 == [300, -10]
}

fn refusal_of(weights: [Int]) -> BadWeights? {
  _ = threads.weighted_sum(Workers, 0, weights) catch BadWeights(why) { return why }
  none
}

test "a pool asks no worker for a round that it refuses, and its run goes on"
    with Workers = pool_of(usual_config()) {
  on_pool(
    (call, piece, edit sum) => {
      expect call == 1
      add_up(piece, edit sum)
    },
    () => {
      for given in [3, 5, 0] {
        expect refusal_of(List.filled(given, 1)) == BadWeights.wrong_length(given, 4)
      }

      expect refusal_of([1, 1, 1, Int.min_value()]) == BadWeights.could_wrap
      _ = tasks.sleep(1s)
      expect threads.sum(Workers, 1).values == [100, -4]
    },
  )

  expect Workers.begin.calls.size == 1
}

test "a refusal neither waits for another caller's round nor spoils it"
    with Workers = pool_of(usual_config()) {
  (total, _) = on_pool(
    (_, piece, edit sum) => add_up(piece, edit sum, 1m),
    () => tasks.all(
      () => threads.weighted_sum(Workers, 1, [2, 0, 1, 1]),
      () => {
        _ = tasks.sleep(1s)
        expect tasks.limit_waits(1s, () => refusal_of([1])) == BadWeights.wrong_length(1, 4)
      },
    ),
  )

  expect total.values == [90, -4]
}

test "a pool that isn't running still says what's wrong with weights"
    with Workers = pool_of(usual_config()) {
  expect refusal_of([1]) == BadWeights.wrong_length(1, 4)
  expect threads.weighted_sum(Workers, 1, [1, 2, 3, 4]) fails NoTotal.not_running
}

test "a partition of weight 0 is still computed, tested and compared"
    with Workers = pool_of(careful_config()) {
  weights = [1, 1, 0, 1]
  on_pool(
    (call, piece, edit sum) => {
      add_up(piece, edit sum, if piece.worker == 0 { 1h } else { 10ms })
      if call == 1 and piece == Piece { partition: 2, worker: 1 } { sum[0] = 31 }
      if call == 2 and piece.partition == 2 { sum[0] = 1001 }
    },
    () => {
      expect threads.weighted_sum(Workers, 1, weights) fails :lost(why)
        and why == :dispute(2, [1, 2])

      broken = [1, 2].map(worker => Fault { worker, partition: 2, reason: :out_of_bounds(0, 1001) })
      expect threads.weighted_sum(Workers, 2, weights) fails :lost(why) and why == :faults(broken)
      expect threads.weighted_sum(Workers, 3, weights) == Total { values: [70, -3], missing: [0] }
    },
  )
}

test "a pool of one worker gives its partial sum, with or without a weight"
    with Workers = pool_of(Config { partition_bounds: [1000], vector_size: 1, work_budget: 5 }) {
  on_pool(
    (_, _, edit sum) => { sum[0] += 10 },
    () => {
      expect threads.sum(Workers, 1) == Total { values: [10], missing: [] }
      expect threads.weighted_sum(Workers, 2, [-3]) == Total { values: [-30], missing: [] }
    },
  )
}
