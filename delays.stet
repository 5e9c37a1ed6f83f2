// Remembers how long workers took in recent rounds, and chooses the overlap that would have got
// through those rounds soonest.
//
// With an overlap of s, each worker has s + 1 partitions, and the s slowest aren't waited for. So a
// round takes s + 1 times the pace of the slowest worker that's left.
//
// With less overlap, a worker would have had just the first few of the same partitions. So a lower
// overlap is judged by those alone, and not by the rest or by any lateness that they caused.

type Timing {
  number: Int,
  overlap: Size,
  start: MonotonicTime,
  // The last time that it's known to have been open.
  open_until: MonotonicTime,
  status: Status = :open,
  // A pace is a worker's delay for each partition that it did. For each overlap up to the round's,
  // these are the paces over that overlap's partitions that are known so far, fastest first.
  paces: List<List<Duration>>,
}

type Status = open | ended | lost

fn Timing.add(edit self, overlap: Int, pace: Duration) {
  edit sorted = @paces[overlap]
  sorted.insert(sorted.partition_point(other => other <= pace), pace)
}

// A higher overlap than the round's has to be guessed at, by taking the paces to stay as they were.
fn Timing.paces_with(self, overlap: Int) -> [Duration] { @paces[min(overlap, @overlap)] }

type Worker {
  // The newest round that it's known to be done with. That and the earlier ones have all its paces.
  last_heard: Int = 0,
  // The newest round that it faulted in, or 0.
  last_fault: Int = 0,
  // The last time that it's known to have had something to do.
  busy_until: MonotonicTime = MonotonicTime.distant_past(),
  // The newest round that it has reported on.
  last_begun: Int = 0,
  // Its pace, without any backlog, up to each partition of that round that it went on from.
  early_paces: List<Duration> = [],
  // Any overlap below this would have left it free for that round, so its backlog doesn't count.
  free_below: Size = 0,
}

// How long the worker had nothing to do between this round's end and the next one's start. If it
// has faulted in a later round, it's only known to have been busy with that one.
fn Worker.rest_after(self, timing: Timing, next_start: MonotonicTime) -> Duration {
  var since = timing.open_until
  if timing.number >= @last_fault { since = max(since, @busy_until) }
  max(next_start - since, 0s)
}

pub type Delays { capacity: Size, recent: Deque<Timing> = Deque(), by_worker: List<Worker> }

pub fn Delays.new(workers: Size, capacity: Size) -> Delays {
  Delays { capacity, by_worker: List.filled(workers, Worker {}) }
}

pub fn Delays.workers(self) -> Size { @by_worker.size }

// Rounds are numbered from 1 up.
pub fn Delays.begin_round(edit self, number: Int, overlap: Size, now: MonotonicTime) {
  @advance_to(now)

  var paces = List<List<Duration>>()
  if @recent.size >= @capacity and take @recent.pop_front() is some(oldest) {
    paces = take oldest.paces
    paces.truncate(overlap + 1)
    for edit sorted in paces { sorted.clear() }
  }

  paces.grow_to(overlap + 1, [])
  @recent.push_back(Timing { number, overlap, start: now, open_until: now, paces })
}

// Records that a worker has done this many partitions of a round, which an earlier round kept it
// from starting for `backlog`. That also dates any rounds that it skipped to get there. If the
// round is open and the worker has partitions left, it's taken to go on with them.
pub fn Delays.record(
  edit self,
  number: Int,
  worker: Int,
  partitions: Int,
  now: MonotonicTime,
  backlog: Duration = 0s,
) {
  require partitions > 0

  @advance_to(now)
  newest = @recent.last() else return
  goes_on = number == newest.number and newest.status is :open and partitions <= newest.overlap
  edit reporter = @by_worker[worker]

  // Only a later round than its fault's can show that a worker is well again.
  if not (max(reporter.last_fault, reporter.last_heard) < number <= newest.number) { return }

  is_first_report = number > reporter.last_begun
  if is_first_report { reporter.free_below = reporter.early_paces.size }

  var own_pace = 0s, idle = 0s, next_start: MonotonicTime? = none
  for at in reverse 0..@recent.size {
    edit timing = @recent[at]
    if timing.number <= reporter.last_heard { break }
    if timing.number > number { continue }

    delay = now - timing.start
    known = if timing.number == reporter.last_begun { reporter.early_paces.size } else { 0 }
    if next_start is some(next) {
      // One wait would have ended the stall, so a skipped round counts only its own stretch of it.
      rest = reporter.rest_after(timing, next)
      idle += rest
      pace = min((delay - idle) / partitions, own_pace + (next - timing.start - rest))
      for overlap in known..timing.paces.size {
        timing.add(overlap, reporter.early_paces.get(overlap) else pace)
      }
    } else {
      // A worker that's steadily slow starts up to one partition late, and only because of the
      // overlap: with less, the earlier round would have waited for it. So that much of a backlog
      // isn't counted. Any more is a stall, which may have held this round up.
      own_pace = (delay - backlog) / partitions
      pace = (delay - min(backlog, own_pace)) / partitions
      covered = if goes_on { partitions } else { timing.paces.size }
      for overlap in known..covered {
        timing.add(overlap, if overlap < reporter.free_below { own_pace } else { pace })
      }
    }

    next_start = timing.start
  }

  if is_first_report { reporter.early_paces.clear() }
  if goes_on { reporter.early_paces.grow_to(partitions, own_pace) }
  reporter.last_begun = number
  reporter.last_heard = if goes_on { number - 1 } else { number }
  reporter.busy_until = now
}

// A fault has no pace, however quick it was. Its round is dated like one that the worker skipped.
pub fn Delays.record_fault(edit self, number: Int, worker: Int, time: MonotonicTime? = none) {
  @by_worker[worker].last_fault = max(@by_worker[worker].last_fault, number)
  if time is some(now) {
    @advance_to(now)
    @by_worker[worker].busy_until = now
  }
}

// Records that the newest round had enough replies, or was given up.
pub fn Delays.record_end(edit self, now: MonotonicTime) {
  @advance_to(now)
  if edit @recent.last() is some(newest) { newest.status = :ended }
}

// Records that faults ended the newest round, without waiting for the other workers.
pub fn Delays.record_loss(edit self) {
  if edit @recent.last() is some(newest) { newest.status = :lost }
}

fn Delays.advance_to(edit self, now: MonotonicTime) {
  if edit @recent.last() is some(newest) and newest.status is :open { newest.open_until = now }
}

pub fn Delays.choose_overlap(self, lowest: Size, highest: Size) -> Size {
  require lowest <= highest < @workers()
  claim lowest <= result <= highest

  var best = @workers_to_cover().clamp(lowest, highest)
  if best == highest { return best }

  rounds = @rounds_to_judge()
  var best_time = @time_with(best, rounds)
  for overlap in best + 1..=highest {
    time = @time_with(overlap, rounds)
    if time < best_time { (best, best_time) = (overlap, time) }
  }

  best
}

// Counts the workers that may never answer, which is all of them while nothing is known.
pub fn Delays.workers_to_cover(self) -> Int {
  rounds = @rounds_to_judge()

  // Whoever is silent in one round is silent in the later ones too, so the last has the most.
  if rounds == 0 { @workers() } else { @silent_or_faulty(@recent[rounds - 1].number) }
}

// Counts the workers that aren't known to be done with this round, and those that have faulted
// since they were last done with one.
pub fn Delays.silent_or_faulty(self, number: Int) -> Int {
  @by_worker.count(worker => worker.last_heard < number or worker.last_heard <= worker.last_fault)
}

// The newest round is left out if it only lacks workers that it didn't wait for, who may be just a
// moment behind.
fn Delays.rounds_to_judge(self) -> Size {
  newest = @recent.last() else return 0
  unheard = @workers() - newest.paces[newest.overlap].size
  @recent.size - Int(newest.status is :lost or 0 < unheard <= newest.overlap)
}

fn Delays.time_with(self, overlap: Int, rounds: Size) -> Duration {
  var time = 0s
  for at in 0..rounds {
    time += @recent[at].paces_with(overlap)[@workers() - 1 - overlap] * (overlap + 1)
  }

  time
}
