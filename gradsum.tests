import sim

const workers = 4

fn now() -> MonotonicTime { Clock.monotonic() }

fn new_coordinator(work_budget: Int, min_overlap: Size = 0) -> Coordinator {
  partition_bounds = List.filled(workers, max_total / workers)
  Coordinator.new(Config { partition_bounds, vector_size: 2, work_budget, min_overlap })
}

// The partial sums differ from round to round, so a reply that strays into another spoils its
// total.
fn reply_to(opened: Round, worker: Int) -> Reply {
  sums = opened.partitions(worker).map(partition => [opened.id.number * 10.pow(partition), -1])
  opened.encode(worker, sums.map(sum => sum[..]))
}

fn is_total_of(receipt: Receipt, number: Int) -> Bool {
  receipt is :complete(enough) and enough.total() == [number * 1111, -4]
}

test "a round ends as soon as enough different workers have replied" {
  var lab = new_coordinator(2)
  first = lab.begin_round(now())
  expect lab.receive(reply_to(first, 3), now()) is :kept
  expect lab.receive(reply_to(first, 0), now()) is :kept
  expect lab.receive(reply_to(first, 0), now()) is :duplicate
  expect is_total_of(lab.receive(reply_to(first, 2), now()), 1)
  expect lab.receive(reply_to(first, 1), now()) is :late
}

test "nothing of a round that was given up enters the next" {
  var lab = new_coordinator(3, min_overlap: 2)
  first = lab.begin_round(now())
  expect lab.receive(reply_to(first, 0), now()) is :kept
  second = lab.begin_round(now())
  expect lab.receive(reply_to(first, 1), now()) is :late
  expect lab.receive(reply_to(second, 1), now()) is :kept
  expect is_total_of(lab.receive(reply_to(second, 0), now()), 2)
}

test "giving a round up makes its replies late, and leaves any other round open" {
  var earlier = new_coordinator(2), lab = new_coordinator(2)
  first = lab.begin_round(now())
  lab.give_up(earlier.begin_round(now()).id, now())
  expect lab.is_open(first.id)
  lab.give_up(first.id, now())
  expect lab.receive(reply_to(first, 0), now()) is :late

  second = lab.begin_round(now())
  lab.give_up(first.id, now())
  expect lab.is_open(second.id)
}

test "a reply from an earlier fit doesn't enter the round with the same number" {
  var earlier = new_coordinator(4), lab = new_coordinator(4)
  left_over = reply_to(earlier.begin_round(now()), 0)
  expect lab.begin_round(now()).id.number == left_over.round.number
  expect lab.receive(left_over, now()) is :late
}

fn fault_of(worker: Int, text: Str = "disk error") -> Fault {
  Fault { worker, partition: worker, reason: :failed(text) }
}

test "a worker's first word stands, and more faults than the overlap lose the round" {
  var lab = new_coordinator(2, min_overlap: 1)
  opened = lab.begin_round(now())
  expect lab.report_fault(opened.id, fault_of(3)) is :kept
  expect lab.report_fault(opened.id, fault_of(3, "another")) is :duplicate
  expect lab.receive(reply_to(opened, 3), now()) is :duplicate
  expect lab.receive(reply_to(opened, 1), now()) is :kept
  expect lab.report_fault(opened.id, fault_of(1)) is :duplicate
  expect lab.report_fault(opened.id, fault_of(0)) is :lost(why)
    and why == :faults([fault_of(0), fault_of(3)])
  expect lab.receive(reply_to(opened, 2), now()) is :late
}

test "a fault from an earlier fit loses no round, and isn't covered" {
  var earlier = new_coordinator(1), lab = new_coordinator(2)
  _ = play_round(edit lab, 10ms)
  expect lab.report_fault(earlier.begin_round(now()).id, fault_of(0)) is :late
  expect play_round(edit lab, 10ms) == 0
}

type Worker = Int where 0 <= it < workers

type Step =
  | begin
  | reply(Worker)
  | stale_reply(Worker, u8)
  | fault(Worker)
  | stale_fault(Worker, u8)

test "the coordinator agrees with a list of who has replied or faulted" (
  budget: u8,
  steps: List<Step>,
) {
  work_budget = Int(budget) % 5 + 1
  var lab = new_coordinator(work_budget), heard = Set<Int>(), faulted = List<Int>()
  var rounds: List<Round> = [lab.begin_round(now())]
  for step in steps {
    (worker, number) = match step {
      :begin => {
        rounds.push(lab.begin_round(now()))
        heard.clear()
        faulted.clear()
        continue
      }
      :reply(who) | :fault(who) => (who, rounds.size)
      :stale_reply(who, pick) | :stale_fault(who, pick) => (who, Int(pick) % rounds.size + 1)
    }

    answered = rounds[number - 1]
    expect answered.partitions(worker).size <= work_budget

    needed = workers - answered.overlap
    is_fault = step is :fault(_) | :stale_fault(_, _)
    receipt = if is_fault {
      lab.report_fault(answered.id, fault_of(worker))
    } else {
      lab.receive(reply_to(answered, worker), now())
    }

    is_over = heard.size - faulted.size == needed or faulted.size > answered.overlap
    if number < rounds.size or is_over {
      expect receipt is :late
      continue
    }

    if not heard.add(worker) {
      expect receipt is :duplicate
      continue
    }

    if is_fault { faulted.push(worker) }
    faults = faulted.sorted().map(who => fault_of(who))
    if faulted.size > answered.overlap {
      expect receipt is :lost(why) and why == :faults(faults)
    } else if heard.size - faulted.size < needed {
      expect receipt is :kept
    } else {
      expect is_total_of(receipt, number)
      expect receipt is :complete(enough) and enough.faults == faults
    }
  }
}

// Plays a round in which worker 3 takes this long for each partition and the others take 10 ms.
// Returns its overlap.
fn play_round(edit lab: Coordinator, last_pace: Duration?) -> Int {
  start = now()
  opened = lab.begin_round(start)
  paces: List<Duration?> = [10ms, 10ms, 10ms, last_pace]
  var totals = 0
  for worker, known in paces {
    pace = known else continue
    receipt = lab.receive(reply_to(opened, worker), start + pace * (opened.overlap + 1))
    if is_total_of(receipt, opened.id.number) { totals += 1 }
  }

  expect totals == 1
  opened.overlap
}

test "overlap follows a straggler as it comes and goes" {
  var lab = new_coordinator(3)
  expect List.filled_by(3, _ => play_round(edit lab, 11ms)) == [2, 0, 0]
  expect List.filled_by(3, _ => play_round(edit lab, 1s)) == [0, 1, 1]
  expect List.filled_by(33, _ => play_round(edit lab, 11ms))[30..] == [1, 1, 0]
}

test "a worker that never answers is never waited for" {
  var lab = new_coordinator(3)
  expect List.filled_by(5, _ => play_round(edit lab, none)) == [2, 2, 1, 1, 1]
}

test "a worker that reports its progress isn't taken for one that has stopped" {
  var lab = new_coordinator(2)
  start = now()
  first = lab.begin_round(start)
  for worker in 0..3 { _ = lab.receive(reply_to(first, worker), start + 20ms) }
  lab.record_progress(first.id, 3, 2, start + 21ms)
  expect not lab.is_open(first.id)
  expect lab.begin_round(start + 22ms).overlap == 0
}

test "a worker that faults, even late, is covered, but not for a fault that's a duplicate" {
  var lab = new_coordinator(3)
  _ = play_round(edit lab, 10ms)
  start = now()
  opened = lab.begin_round(start)
  expect opened.overlap == 0

  moment = each("first", "duplicate", "late")
  if moment == "first" { expect lab.report_fault(opened.id, fault_of(0)) is :lost(_) }
  for worker in 0..workers {
    _ = lab.receive(reply_to(opened, worker), start + 10ms)
    if moment == "duplicate" and worker == 0 {
      expect lab.report_fault(opened.id, fault_of(0)) is :duplicate
    }
  }

  if moment == "late" { expect lab.report_fault(opened.id, fault_of(0)) is :late }
  expect play_round(edit lab, 10ms) == Int(moment != "duplicate")
  expect play_round(edit lab, 10ms) == 0
}

test "faults that lose a retry are covered in the next round" {
  var lab = new_coordinator(3)
  _ = play_round(edit lab, 10ms)
  given_up = lab.begin_round(now())
  for worker in 0..3 { _ = lab.receive(reply_to(given_up, worker), now()) }

  retry = lab.begin_round(now())
  expect lab.report_fault(retry.id, fault_of(2)) is :kept
  expect lab.report_fault(retry.id, fault_of(3)) is :lost(_)
  expect lab.begin_round(now()).overlap == 2
}

// It's long enough that all the other allocations add up to less than one vector.
const long_size = 1 << 15

fn vectors_allocated<E>(work: fn() fails E) -> Int fails E {
  sim.bytes_allocated(work) / (8 * long_size)
}

test "no vector is copied on its way from the partial sums to the total" {
  // The large bounds take the code that multiplies in the field, and the small ones the plain code.
  var lab = Coordinator.new(Config {
    partition_bounds: List.filled(workers, each(1, max_total / workers)),
    vector_size: long_size,
    work_budget: each(1, 3),
    compare_holders: each(false, true),
  })

  weight = each(1, -1)
  opened = if weight == 1 {
    lab.begin_round(now())
  } else {
    lab.begin_weighted_round(now(), List.filled(workers, weight))
  }

  ones = List.filled(long_size, 1)
  partial_sums = List.filled(opened.overlap + 1, ones[..])
  var last: Quorum? = none, total = List<Int>()
  for worker in opened.overlap..workers {
    expect vectors_allocated(() => {
      receipt = lab.receive(opened.encode(worker, partial_sums), now())
      if take receipt is :complete(enough) { last = enough }
    }) == 1
  }

  expect vectors_allocated(() => { total = last?.total() else [] }) == 1
  expect vectors_allocated(() => {
    if last is some(enough) { enough.write_total(edit total) }
  }) == 0

  expect vectors_allocated(() => {
    if last.take() is some(enough) {
      total = enough.into_total(_ => {})
    }
  }) == 0

  expect total == List.filled(long_size, weight * workers)
}

test "another coordinator's workers are dropped, even if this one has no such worker" {
  partition_bounds = List.filled(8, 1000)
  var other = Coordinator.new(Config { partition_bounds, vector_size: 1, work_budget: 1 })
  var lab = new_coordinator(2)
  (foreign, opened) = (other.begin_round(now()), lab.begin_round(now()))
  expect lab.report_fault(foreign.id, fault_of(7)) is :late
  expect lab.receive(foreign.encode(7, [[80][..]]), now()) is :late
  lab.record_progress(foreign.id, 7, 1, now())
  expect lab.is_open(opened.id)
}

// Plays rounds of 4 workers with a budget of 3, at times that are given in milliseconds.
type Script { lab: Coordinator, start: MonotonicTime }

fn Script.begin(edit self, ms: Int) -> Round { @lab.begin_round(@start + 1ms * ms) }

fn Script.give_up(edit self, opened: Round, ms: Int) { @lab.give_up(opened.id, @start + 1ms * ms) }

// `answers` has each partition's partial sum.
fn Script.reply(
  edit self,
  opened: Round,
  worker: Int,
  ms: Int,
  answers: [Int] = [10, 20, 30, 40],
) -> Receipt {
  sums = opened.partitions(worker).map(partition => answers[partition..=partition])
  @lab.receive(opened.encode(worker, sums), @start + 1ms * ms)
}

// Returns the second of two rounds that were prompt, and were over at 40 ms.
fn after_prompt_rounds(is_careful: Bool = false) -> (Script, Round) {
  config = Config {
    partition_bounds: List.filled(workers, 1000),
    vector_size: 1,
    work_budget: 3,
    survive_faults: is_careful,
    compare_holders: is_careful,
  }

  var script = Script { lab: Coordinator.new(config), start: now() }
  first = script.begin(0)
  for worker in 0..workers { _ = script.reply(first, worker, 30) }
  second = script.begin(30)
  for worker in 0..3 { expect script.reply(second, worker, 40) is :kept }
  expect script.reply(second, 3, 40) is :complete(enough) and enough.total() == [100]
  expect first.overlap == 2 and second.overlap == 0
  (script, second)
}

test "giving up a round that has its total isn't a timeout" {
  var (script, second) = after_prompt_rounds()
  script.give_up(second, 40)
  expect script.begin(40).overlap == 0
}

test "a retry covers those who were missing when its round was first given up" {
  var (script, _) = after_prompt_rounds()
  third = script.begin(40)
  for worker in [0, 1] { expect script.reply(third, worker, 50) is :kept }
  script.give_up(third, 52)
  for worker in [2, 3] { expect script.reply(third, worker, 55) is :late }
  script.give_up(third, 55)
  expect third.overlap == 0 and script.begin(55).overlap == 2
}

test "a retry that's lost to a dispute was still in time" {
  var (script, _) = after_prompt_rounds(is_careful: true)
  third = script.begin(40)
  for worker in 1..workers { expect script.reply(third, worker, 50) is :kept }
  script.give_up(third, 52)
  expect third.overlap == 0 and script.reply(third, 0, 55) is :late

  retry = script.begin(55)
  expect retry.overlap == 1 and script.reply(retry, 0, 75) is :kept
  expect script.reply(retry, 1, 75, [10, 20, 31, 40]) is :kept
  expect script.reply(retry, 2, 75) is :lost(why) and why == :dispute(2, [1, 2])
  expect script.reply(retry, 3, 75) is :late
  expect script.begin(75).overlap == 0
}
