const workers = 4

fn new_coordinator(work_budget: Int, min_overlap: Size = 0) -> Coordinator {
  partition_bounds = List.filled(workers, max_total / workers)
  Coordinator.new(Config { partition_bounds, vector_size: 2, work_budget, min_overlap })
}

// The partial sums differ from round to round, so a reply that strays into another spoils its
// total.
fn reply_to(opened: Round, worker: Int) -> Reply {
  sums = opened.partitions(worker).map(partition => [opened.id.number * 10.pow(partition), -1])
  opened.encode(worker, sums.map(sum => sum[..]))
}

fn is_total_of(receipt: Receipt, number: Int) -> Bool {
  receipt is :complete(enough) and enough.total() == [number * 1111, -4]
}

test "a round ends as soon as enough different workers have replied" {
  var lab = new_coordinator(2)
  first = lab.begin_round()
  expect lab.receive(reply_to(first, 3)) is :kept
  expect lab.receive(reply_to(first, 0)) is :kept
  expect lab.receive(reply_to(first, 0)) is :duplicate
  expect is_total_of(lab.receive(reply_to(first, 2)), 1)
  expect lab.receive(reply_to(first, 1)) is :late
}

test "nothing of a round that was given up enters the next" {
  var lab = new_coordinator(3, min_overlap: 2)
  first = lab.begin_round()
  expect lab.receive(reply_to(first, 0)) is :kept
  second = lab.begin_round()
  expect lab.receive(reply_to(first, 1)) is :late
  expect lab.receive(reply_to(second, 1)) is :kept
  expect is_total_of(lab.receive(reply_to(second, 0)), 2)
}

test "a reply from an earlier fit doesn't enter the round with the same number" {
  var earlier = new_coordinator(4), lab = new_coordinator(4)
  left_over = reply_to(earlier.begin_round(), 0)
  expect lab.begin_round().id.number == left_over.round.number
  expect lab.receive(left_over) is :late
}

type Worker = Int where 0 <= it < workers
type Step = begin | reply(Worker) | stale_reply(Worker, u8)

test "the coordinator agrees with a list of who has replied" (budget: u8, steps: List<Step>) {
  work_budget = Int(budget) % 5 + 1
  var lab = new_coordinator(work_budget), heard = Set<Int>()
  var rounds: List<Round> = [lab.begin_round()]
  for step in steps {
    (worker, number) = match step {
      :begin => {
        rounds.push(lab.begin_round())
        heard.clear()
        continue
      }
      :reply(who) => (who, rounds.size)
      :stale_reply(who, pick) => (who, Int(pick) % rounds.size + 1)
    }

    answered = rounds[number - 1]
    expect answered.partitions(worker).size <= work_budget

    needed = workers - answered.overlap
    receipt = lab.receive(reply_to(answered, worker))
    if number < rounds.size or heard.size == needed {
      expect receipt is :late
    } else if not heard.add(worker) {
      expect receipt is :duplicate
    } else if heard.size < needed {
      expect receipt is :kept
    } else {
      expect is_total_of(receipt, number)
    }
  }
}
