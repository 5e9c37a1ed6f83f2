// Remembers how long workers took in recent rounds, and chooses the overlap that would have got
// through those rounds soonest.
//
// With an overlap of s, each worker has s + 1 partitions, and the s slowest aren't waited for. So a
// round takes s + 1 times the pace of the slowest worker that's left.

// A pace is a worker's delay for each partition that it did. These are the paces of the workers
// that have been heard from, fastest first.
type Timing {
  number: Int,
  overlap: Size,
  start: MonotonicTime,
  // The last time that it's known to have been open.
  open_until: MonotonicTime,
  status: Status = :open,
  paces: List<Duration>,
}

type Status = open | ended | lost

type Worker {
  // The newest round that it was heard from in. That and the earlier ones have its pace.
  last_heard: Int = 0,
  // The newest round that it faulted in, or 0.
  last_fault: Int = 0,
  // The last time that it's known to have had something to do.
  busy_until: MonotonicTime = MonotonicTime.distant_past(),
}

// How long the worker had nothing to do between this round's end and the next one's start. If it
// has faulted in a later round, it's only known to have been busy with that one.
fn Worker.rest_after(self, timing: Timing, next_start: MonotonicTime) -> Duration {
  var since = timing.open_until
  if timing.number >= @last_fault { since = max(since, @busy_until) }
  max(next_start - since, 0s)
}

pub type Delays { capacity: Size, recent: Deque<Timing> = Deque(), by_worker: List<Worker> }

pub fn Delays.new(workers: Size, capacity: Size) -> Delays {
  Delays { capacity, by_worker: List.filled(workers, Worker {}) }
}

pub fn Delays.workers(self) -> Size { @by_worker.size }

// Rounds are numbered from 1 up.
pub fn Delays.begin_round(edit self, number: Int, overlap: Size, now: MonotonicTime) {
  @advance_to(now)

  var paces = List<Duration>()
  if @recent.size >= @capacity and take @recent.pop_front() is some(oldest) {
    paces = take oldest.paces
    paces.clear()
  }

  @recent.push_back(Timing { number, overlap, start: now, open_until: now, paces })
}

// Records that a worker has done this many partitions of a round, which an earlier round kept it
// from starting for `backlog`. That also dates any rounds that it skipped to get there.
pub fn Delays.record(
  edit self,
  number: Int,
  worker: Int,
  partitions: Int,
  now: MonotonicTime,
  backlog: Duration = 0s,
) {
  require partitions > 0

  @advance_to(now)
  edit reporter = @by_worker[worker]

  // Only a later round than its fault's can show that a worker is well again.
  if number <= max(reporter.last_fault, reporter.last_heard) { return }

  newest = @recent.last()?.number else return
  var own_pace = 0s, idle = 0s, next_start: MonotonicTime? = none
  for at in reverse 0..@recent.size {
    edit timing = @recent[at]
    if timing.number <= reporter.last_heard { break }
    if timing.number > number { continue }

    delay = now - timing.start
    pace = if next_start is some(next) {
      // One wait would have ended the stall, so a skipped round counts only its own stretch of it.
      rest = reporter.rest_after(timing, next)
      idle += rest
      min((delay - idle) / partitions, own_pace + (next - timing.start - rest))
    } else {
      // A worker that's steadily slow starts up to one partition late, and only because of the
      // overlap: with less, the earlier round would have waited for it. So that much of a backlog
      // isn't counted. Any more is a stall, which may have held this round up.
      own_pace = (delay - backlog) / partitions
      (delay - min(backlog, own_pace)) / partitions
    }

    next_start = timing.start
    timing.paces.insert(timing.paces.partition_point(other => other <= pace), pace)
  }

  reporter.last_heard = min(number, newest)
  reporter.busy_until = now
}

// A fault has no pace, however quick it was. Its round is dated like one that the worker skipped.
pub fn Delays.record_fault(edit self, number: Int, worker: Int, time: MonotonicTime? = none) {
  @by_worker[worker].last_fault = max(@by_worker[worker].last_fault, number)
  if time is some(now) {
    @advance_to(now)
    @by_worker[worker].busy_until = now
  }
}

// Records that the newest round had enough replies, or was given up.
pub fn Delays.record_end(edit self, now: MonotonicTime) {
  @advance_to(now)
  if edit @recent.last() is some(newest) { newest.status = :ended }
}

// Records that faults ended the newest round, without waiting for the other workers.
pub fn Delays.record_loss(edit self) {
  if edit @recent.last() is some(newest) { newest.status = :lost }
}

fn Delays.advance_to(edit self, now: MonotonicTime) {
  if edit @recent.last() is some(newest) and newest.status is :open { newest.open_until = now }
}

pub fn Delays.choose_overlap(self, lowest: Size, highest: Size) -> Size {
  require lowest <= highest < @workers()
  claim lowest <= result <= highest

  var best = @workers_to_cover().clamp(lowest, highest)
  if best == highest { return best }

  rounds = @rounds_to_judge()
  var best_time = @time_with(best, rounds)
  for overlap in best + 1..=highest {
    time = @time_with(overlap, rounds)
    if time < best_time { (best, best_time) = (overlap, time) }
  }

  best
}

// Counts the workers that may never answer, which is all of them while nothing is known.
pub fn Delays.workers_to_cover(self) -> Int {
  rounds = @rounds_to_judge()

  // Whoever is silent in one round is silent in the later ones too, so the last has the most.
  if rounds == 0 { @workers() } else { @silent_or_faulty(@recent[rounds - 1].number) }
}

// Counts the workers that haven't been heard from in this round or a later one, and those that have
// faulted since they were.
pub fn Delays.silent_or_faulty(self, number: Int) -> Int {
  @by_worker.count(worker => worker.last_heard < number or worker.last_heard <= worker.last_fault)
}

// The newest round is left out if it only lacks workers that it didn't wait for, who may be just a
// moment behind.
fn Delays.rounds_to_judge(self) -> Size {
  newest = @recent.last() else return 0
  unheard = @workers() - newest.paces.size
  @recent.size - Int(newest.status is :lost or 0 < unheard <= newest.overlap)
}

fn Delays.time_with(self, overlap: Int, rounds: Size) -> Duration {
  var time = 0s
  for at in 0..rounds {
    time += @recent[at].paces[@workers() - 1 - overlap] * (overlap + 1)
  }

  time
}
