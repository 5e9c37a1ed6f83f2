// Plays rounds that weight their partitions, on a simulated clock.
import ./gradsum { Config, Coordinator, Receipt, Round }

fn usual_config() -> Config {
  Config { partition_bounds: List.filled(4, 1000), vector_size: 2, work_budget: 2, min_overlap: 1 }
}

fn now() -> MonotonicTime { Clock.monotonic() }

fn usual_sum(partition: Int) -> [Int; 2] { [10 * (partition + 1), -1] }

// Has these workers reply in turn, and returns what became of the last reply.
fn reply_from(
  edit lab: Coordinator,
  opened: Round,
  workers: [Int],
  sum_of: fn(Int) -> [Int; 2],
) -> Receipt {
  var last = Receipt.kept
  for worker in workers {
    expect last is :kept
    sums = opened.partitions(worker).map(partition => sum_of(partition))
    last = lab.receive(opened.encode(worker, sums.map(sum => sum[..])), now())
  }

  last
}

fn total_in(receipt: Receipt) -> List<Int>? {
  :complete(enough) = receipt else return none
  expect enough.faults == []
  enough.total()
}

test "any three workers' replies give the weighted total" {
  (weights, total) = each(([1, 1, -1, -1], [-40, 0]), ([0, 0, 0, 0], [0, 0]))
  missing = each(0..4)
  var lab = Coordinator.new(usual_config())
  opened = lab.begin_weighted_round(now(), weights)
  present = [0, 1, 2, 3].filter(worker => worker != missing)
  expect total_in(reply_from(edit lab, opened, present, usual_sum)) == total
}

test "a Coordinator's weighted sums may pass the declared bounds" {
  overlap = each(1, 0)
  var lab =
    Coordinator.new(Config { ..usual_config(), work_budget: overlap + 1, min_overlap: overlap })
  opened = lab.begin_weighted_round(now(), [3, 0, 0, 5])
  receipt = reply_from(edit lab, opened, [0, 1, 2, 3][overlap..], _ => [1000, -1000])
  expect total_in(receipt) == [8000, -8000]
}

test "a late reply doesn't bring its round's weights into the next" {
  var lab = Coordinator.new(usual_config())
  first = lab.begin_weighted_round(now(), [5, 5, 5, 5])
  second = lab.begin_weighted_round(now(), [1, 2, 3, 4])
  expect reply_from(edit lab, first, [0], usual_sum) is :late
  expect total_in(reply_from(edit lab, second, [1, 2, 3], usual_sum)) == [300, -10]

  third = lab.begin_round(now())
  expect reply_from(edit lab, second, [0], usual_sum) is :late
  expect total_in(reply_from(edit lab, third, [0, 1, 2], usual_sum)) == [100, -4]
}

test "a round that's open stays open when the next one's weights are refused" {
  var lab = Coordinator.new(usual_config())
  opened = lab.begin_round(now())
  expect reply_from(edit lab, opened, [0, 1], usual_sum) is :kept
  expect lab.begin_weighted_round(now(), [1, 2, 3]) fails :wrong_length(3, 4)
  expect lab.begin_weighted_round(now(), []) fails :wrong_length(0, 4)
  expect lab.begin_weighted_round(now(), [1, 1, 1, 1 << 51]) fails :could_wrap
  expect total_in(reply_from(edit lab, opened, [2], usual_sum)) == [100, -4]
  expect lab.begin_round(now()).id.number == opened.id.number + 1
}

type Pace = Int where 10 <= it <= 99

test "weights don't affect the assignments or the choice of overlap" (
  rounds: List<([i8; 4], [Pace; 4])>,
) {
  config = Config { ..usual_config(), work_budget: 3, min_overlap: 0, history: 4 }
  var plain = Coordinator.new(config), weighted = Coordinator.new(config)
  for at, (weights, paces) in rounds {
    start = now() + 1s * at
    one = plain.begin_round(start)
    other = weighted.begin_weighted_round(start, weights.map(weight => Int(weight)))
    for worker, pace in paces {
      expect one.partitions(worker) == other.partitions(worker)
      sums = List.filled(one.overlap + 1, [1, -1][..])
      arrival = start + 1ms * pace * sums.size
      _ = plain.receive(one.encode(worker, sums), arrival)
      _ = weighted.receive(other.encode(worker, sums), arrival)
    }
  }
}
