import random

// Adds a round in which the workers had these paces, in milliseconds.
fn Delays.observe(edit self, overlap: Size, paces: [Int?]) {
  number = (@recent.last()?.number else 0) + 1
  start = Clock.monotonic()
  @begin_round(number, overlap, start)
  for worker, pace in paces {
    if pace is some(ms) {
      @record(number, worker, overlap + 1, start + 1ms * ms * (overlap + 1))
    }
  }
}

fn choice_after(paces: [Int?], lowest: Size = 0, highest: Size = 3) -> Size {
  var delays = Delays.new(4, 8)
  for _ in 0..2 { delays.observe(3, paces) }
  delays.choose_overlap(lowest, highest)
}

expect Delays.new(4, 8).choose_overlap(0, 2) == 2

test "overlap is taken only where it saves more time than it costs" {
  expect choice_after([10, 11, 12, 13]) == 0
  expect choice_after([10, 20, 10, 10]) == 0  // A tie goes to less work.
  expect choice_after([10, 21, 10, 10]) == 1
  expect choice_after([90, 10, 90, 10]) == 2
}

test "a budget that can't cover the stragglers isn't spent on them" {
  expect choice_after([90, 10, 90, 10], highest: 1) == 0
}

test "silent workers are covered, as far as the limits allow" {
  expect choice_after([none, 10, none, 10]) == 2
  expect choice_after([none, 10, none, 10], highest: 1) == 1
  expect choice_after([10, 10, 10, 10], lowest: 1) == 1
}

test "the newest round's stragglers are given time to be heard" {
  var delays = Delays.new(4, 8)
  delays.observe(2, [10, 10, 10, 10])
  delays.observe(2, [10, none, 10, none])
  expect delays.choose_overlap(0, 3) == 0
}

test "a round that stalled raises the overlap at once" {
  var delays = Delays.new(4, 8)
  delays.observe(0, [10, 10, 10, 10])
  delays.observe(0, [10, none, 10, 10])
  expect delays.choose_overlap(0, 3) == 1
}

test "a worker that faulted is covered at once, and until it's heard from in a later round" {
  var delays = Delays.new(4, 8)
  delays.observe(1, [10, 10, 10, 10])
  delays.observe(1, [10, none, 10, 10])
  delays.record_fault(2, 1)
  expect delays.choose_overlap(0, 3) == 1
  expect delays.choose_overlap(0, 0) == 0

  delays.record(2, 1, 2, Clock.monotonic() + 20ms)
  expect delays.choose_overlap(0, 3) == 1

  delays.observe(1, [10, 10, 10, 10])
  expect delays.choose_overlap(0, 3) == 0
}

test "silent workers and faulty ones are covered together, and one that's both counts once" {
  var delays = Delays.new(4, 8)
  for _ in 0..2 { delays.observe(3, [none, 10, 10, 10]) }
  delays.record_fault(2, 0)
  expect delays.choose_overlap(0, 3) == 1
  delays.record_fault(2, 3)
  expect delays.choose_overlap(0, 3) == 2
}

test "workers that a lost round didn't wait for aren't taken to have stalled it" {
  var delays = Delays.new(4, 8)
  delays.observe(0, [10, 10, 10, 10])
  delays.observe(0, [none, none, none, none])
  delays.record_fault(2, 3)
  delays.end_round(:lost_to_faults)
  expect delays.choose_overlap(0, 3) == 1
}

test "a slow round is remembered for as long as the history is" {
  var delays = Delays.new(4, 3)
  delays.observe(0, [10, 900, 10, 10])
  for _ in 0..3 {
    expect delays.choose_overlap(0, 3) == 1
    delays.observe(1, [10, 10, 10, 10])
  }

  expect delays.choose_overlap(0, 3) == 0
}

test "a reply also dates the rounds that its worker skipped, and no later one" {
  var delays = Delays.new(1, 8)
  start = Clock.monotonic()
  for earlier in 0..3 { delays.begin_round(earlier + 1, 0, start + 10ms * earlier) }
  delays.record(2, 0, 1, start + 25ms)
  delays.record(2, 0, 1, start + 99ms)
  expect delays.recent.map(timing => timing.paces[0]) == [[25ms], [15ms], []]
}

test "each round that a worker skipped counts only its own stretch of the stall" {
  var delays = Delays.new(1, 8)
  start = Clock.monotonic()
  for earlier in 0..4 { delays.begin_round(earlier + 1, 0, start + 10ms * earlier) }
  delays.record(4, 0, 1, start + 34ms, backlog: 2ms)
  expect delays.recent.map(timing => timing.paces[0]) == [[12ms], [12ms], [12ms], [2ms]]
}

// The pace that's remembered for a worker that faulted after this long, if that's known. Its round
// was open for 20 ms, and it came back with a pace of 10 ms in the next, which began after 1 s.
fn pace_of_fault(after: Duration?) -> Duration {
  var delays = Delays.new(1, 8)
  start = Clock.monotonic()
  delays.begin_round(1, 0, start)
  delays.end_round(:in_time(start + 20ms))
  delays.record_fault(1, 0, after.map(delay => start + delay))
  delays.begin_round(2, 0, start + 1s)
  delays.record(2, 0, 1, start + 1010ms)
  delays.recent[0].paces[0][0]
}

test "a pause counts against a worker only for as long as the worker was busy" {
  expect pace_of_fault(none) == 30ms and pace_of_fault(300ms) == 310ms
}

// The pace that's remembered for a worker that did two partitions of 10 ms after this backlog.
fn pace_after(backlog: Duration) -> Duration {
  var delays = Delays.new(1, 8)
  start = Clock.monotonic()
  delays.begin_round(1, 1, start)
  delays.record(1, 0, 2, start + backlog + 20ms, backlog)
  delays.recent[0].paces[0][0]
}

test "only one partition's worth of a backlog is left out" {
  expect [0ms, 7ms, 10ms, 12ms, 110ms].map(pace_after) == [10ms, 10ms, 10ms, 11ms, 60ms]
}

// The worker does a partition of 10 ms and stalls for 90 in its second, so it skips round 2 and
// starts round 3 late.
test "a partition, and the lateness that it causes, count only against overlaps that have it" {
  var delays = Delays.new(2, 8)
  start = Clock.monotonic()
  delays.begin_round(1, 1, start)
  delays.record(1, 0, 1, start + 10ms)
  for number in 2..=3 { delays.begin_round(number, 1, start + 20ms * (number - 1)) }
  delays.record(1, 0, 2, start + 110ms)
  delays.record(3, 0, 1, start + 120ms, backlog: 70ms)
  delays.record(3, 0, 2, start + 130ms, backlog: 70ms)
  expect delays.recent.map(timing => timing.paces[0]) == [[10ms], [10ms], [10ms]]
  expect delays.recent.map(timing => timing.paces[1]) == [[55ms], [30ms], [40ms]]
}

test "a worker that faulted isn't well again for having done only some of an open round" {
  var delays = Delays.new(4, 8)
  delays.observe(1, [10, 10, 10, 10])
  delays.record_fault(1, 1)
  delays.observe(1, [10, none, 10, 10])
  delays.record(2, 1, 1, Clock.monotonic() + 10ms)
  expect delays.choose_overlap(0, 3) == 1
}

test "any delays lead to a choice within the limits" (rounds: List<(u8, [Int?; 4])>) {
  var delays = Delays.new(4, 3)
  for (overlap, paces) in rounds {
    delays.observe(overlap % 4, paces)
    expect 1 <= delays.choose_overlap(1, 2) <= 2
  }
}

// The plain version keeps each worker's pace at each overlap in a place of its own, and sorts them
// for each choice. It keeps every report, and looks back through them for what it needs.
type PlainTiming {
  number: Int,
  overlap: Size,
  start: MonotonicTime,
  paces: Map<(Int, Int), Duration> = Map(),
}

type PlainReport { round: Int, worker: Int, partitions: Int, own_pace: Duration, goes_on: Bool }

type PlainDelays {
  workers: Size,
  capacity: Size,
  recent: Deque<PlainTiming> = Deque(),
  // Each has a round's number and a worker.
  faults: List<(Int, Int)> = [],
  reports: List<PlainReport> = [],
  lost_rounds: List<Int> = [],
  is_open: Bool = false,
  // The last times that each round was seen to be open, and each worker to be busy.
  seen_open: Map<Int, MonotonicTime> = Map(),
  seen_busy: Map<Int, MonotonicTime> = Map(),
}

fn PlainDelays.begin_round(edit self, number: Int, overlap: Size, now: MonotonicTime) {
  @see(now)
  @recent.push_back(PlainTiming { number, overlap, start: now })
  if @recent.size > @capacity { _ = @recent.pop_front() }
  @is_open = true
  @see(now)
}

fn PlainDelays.see(edit self, now: MonotonicTime) {
  if @is_open and @recent.last() is some(newest) { @seen_open[newest.number] = now }
}

fn PlainDelays.record(
  edit self,
  number: Int,
  worker: Int,
  partitions: Int,
  now: MonotonicTime,
  backlog: Duration,
) {
  @see(now)
  if @faults.any(((round, who)) => who == worker and round >= number) { return }
  newest = @recent[@recent.size - 1]
  own = @reports.filter(report => report.worker == worker)
  is_past =
    own.any(report => report.round > number or (report.round == number and not report.goes_on))
  if is_past or number < 1 or number > newest.number { return }

  busy_until = @seen_busy.get(worker) else MonotonicTime.distant_past()
  @seen_busy[worker] = now

  starts = @recent.filter(timing => timing.number <= number).map(timing => timing.start)
  working = now - (starts.last() else now) - backlog
  goes_on = @is_open and number == newest.number and partitions < newest.overlap + 1
  @reports.push(PlainReport {
    round: number,
    worker,
    partitions,
    own_pace: working / partitions,
    goes_on,
  })

  if starts.is_empty() { return }

  round_before = own.last_where(report => report.round < number)?.round
  early = own.filter(report => report.round == round_before and report.goes_on)
  stalled = max(backlog - working / partitions, 0s)
  rests = List.filled_by(starts.size - 1, at => {
    earlier = @recent[at].number
    has_faulted_since = @faults.any(((round, who)) => who == worker and round > earlier)
    was_busy = not has_faulted_since and busy_until > @seen_open[earlier]
    max(starts[at + 1] - if was_busy { busy_until } else { @seen_open[earlier] }, 0s)
  })

  for at, start in starts {
    for overlap in 0..=@recent[at].overlap {
      if @recent[at].paces.has((worker, overlap)) { continue }

      // With this overlap, would the worker have been done with its round before in time?
      in_time = early.first_where(report => report.partitions > overlap)?.own_pace
      if starts.get(at + 1) is some(next) {
        since_start = now - start - rests[at..].sum(rest => rest)
        late = min(since_start / partitions, working / partitions + (next - start) - rests[at])
        @recent[at].paces[(worker, overlap)] = in_time else late
      } else if overlap < partitions or not goes_on {
        delay = if in_time is none { working + stalled } else { working }
        @recent[at].paces[(worker, overlap)] = delay / partitions
      }
    }
  }
}

fn PlainTiming.sorted_paces(self, overlap: Int) -> List<Duration> {
  @paces
    .filter_map((key, pace) => if key.1 == min(overlap, @overlap) { some(pace) } else { none })
    .sorted()
}

fn PlainDelays.choose_overlap(self, lowest: Size, highest: Size) -> Size {
  var rounds = List<PlainTiming>(), covered = Set<Int>()
  for at, timing in @recent {
    unheard = @workers - timing.sorted_paces(timing.overlap).size
    is_fresh = @lost_rounds.has(timing.number) or 0 < unheard <= timing.overlap
    if at == @recent.size - 1 and is_fresh { continue }
    rounds.push(timing)
    for worker in 0..@workers {
      if not timing.paces.has((worker, timing.overlap)) { _ = covered.add(worker) }
    }
  }

  for (round, worker) in @faults {
    is_well =
      @recent.any(timing => timing.number > round and timing.paces.has((worker, timing.overlap)))
    if not is_well { _ = covered.add(worker) }
  }

  if rounds.is_empty() { return highest }

  var best = covered.size.clamp(lowest, highest)
  for overlap in best + 1..=highest {
    if @time_with(overlap, rounds) < @time_with(best, rounds) { best = overlap }
  }

  best
}

fn PlainDelays.time_with(self, overlap: Int, rounds: [PlainTiming]) -> Duration {
  rounds.sum(timing => timing.sorted_paces(overlap)[@workers - 1 - overlap] * (overlap + 1))
}

test "the choices are the plain version's" (seed: u32) {
  var rng = random.new(seed)
  workers = rng.below(6) + 1
  capacity = rng.below(5) + 2
  has_faults = each(false, true)
  var fast = Delays.new(workers, capacity), plain = PlainDelays { workers, capacity }
  start = Clock.monotonic()
  for number in 1..=20 {
    overlap = rng.below(workers)
    fast.begin_round(number, overlap, start + 10ms * number)
    plain.begin_round(number, overlap, start + 10ms * number)

    // These may be repeated, late, for a round that's forgotten or for one that's yet to begin.
    for _ in 0..rng.below(4 * workers) {
      answered = number + 1 - rng.below(rng.below(9) + 1)
      (worker, partitions) = (rng.below(workers), rng.below(3) + 1)
      now = start + 10ms * number + 1ms * (1 << rng.below(8))
      if has_faults and rng.below(10) == 0 {
        is_timed = rng.below(2) == 0
        fast.record_fault(answered, worker, if is_timed { now } else { none })
        plain.faults.push((answered, worker))
        if is_timed {
          plain.see(now)
          plain.seen_busy[worker] = now
        }

        continue
      }

      backlog = 1ms * rng.below(2) * rng.below(40)
      fast.record(answered, worker, partitions, now, backlog)
      plain.record(answered, worker, partitions, now, backlog)
    }

    if has_faults and rng.below(4) == 0 {
      fast.end_round(:lost_to_faults)
      plain.lost_rounds.push(number)
      plain.is_open = false
    } else if rng.below(2) == 0 {
      end = start + 10ms * number + 1ms * rng.below(10)
      fast.end_round(if number % 2 == 0 { :in_time(end) } else { :given_up(end, 1) })
      plain.see(end)
      plain.is_open = false
    }

    for highest in 0..workers {
      lowest = rng.below(highest + 1)
      expect fast.choose_overlap(lowest, highest) == plain.choose_overlap(lowest, highest)
    }
  }
}
