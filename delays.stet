// Remembers how long workers took in recent rounds, and chooses the overlap that would have got
// through those rounds soonest.
//
// With an overlap of s, each worker has s + 1 partitions, and the s slowest aren't waited for. So a
// round takes s + 1 times the pace of the slowest worker that's left.

// A pace is a worker's delay for each partition that it did. These are the paces of the workers
// that have been heard from, fastest first.
type Timing {
  number: Int,
  overlap: Size,
  start: MonotonicTime,
  paces: List<Duration>,
  is_lost: Bool = false,
}

pub type Delays {
  capacity: Size,
  recent: Deque<Timing> = Deque(),
  // For each worker, the newest round that it was heard from in. That and the earlier ones have its
  // pace.
  last_heard: List<Int>,
  // For each worker, the newest round that it faulted in, or 0.
  last_fault: List<Int>,
}

pub fn Delays.new(workers: Size, capacity: Size) -> Delays {
  Delays { capacity, last_heard: List.filled(workers, 0), last_fault: List.filled(workers, 0) }
}

pub fn Delays.workers(self) -> Size { @last_heard.size }

// Rounds are numbered from 1 up.
pub fn Delays.begin_round(edit self, number: Int, overlap: Size, now: MonotonicTime) {
  var paces = List<Duration>()
  if @recent.size >= @capacity and take @recent.pop_front() is some(oldest) {
    paces = take oldest.paces
    paces.clear()
  }

  @recent.push_back(Timing { number, overlap, start: now, paces })
}

// Records that a worker has done this many partitions of a round, which an earlier round kept it
// from starting for `backlog`. That also dates any rounds that it skipped to get there.
pub fn Delays.record(
  edit self,
  number: Int,
  worker: Int,
  partitions: Int,
  now: MonotonicTime,
  backlog: Duration = 0s,
) {
  require partitions > 0

  // Only a later round than its fault's can show that a worker is well again.
  if number <= @last_fault[worker] { return }

  newest = @recent.last()?.number else return
  heard_before = @last_heard[worker]
  @last_heard[worker] = max(heard_before, min(number, newest))

  var own_pace = 0s, next_start: MonotonicTime? = none
  for at in reverse 0..@recent.size {
    edit timing = @recent[at]
    if timing.number <= heard_before { break }
    if timing.number > number { continue }

    delay = now - timing.start
    pace = if next_start is some(next) {
      // One wait would have ended the stall, so a skipped round counts only its own stretch of it.
      min(delay / partitions, own_pace + (next - timing.start))
    } else {
      // A worker that's steadily slow starts up to one partition late, and only because of the
      // overlap: with less, the earlier round would have waited for it. So that much of a backlog
      // isn't counted. Any more is a stall, which may have held this round up.
      own_pace = (delay - backlog) / partitions
      (delay - min(backlog, own_pace)) / partitions
    }

    next_start = timing.start
    timing.paces.insert(timing.paces.partition_point(other => other <= pace), pace)
  }
}

// A fault has no pace, however quick it was. Its round is dated like one that the worker skipped.
pub fn Delays.record_fault(edit self, number: Int, worker: Int) {
  @last_fault[worker] = max(@last_fault[worker], number)
}

// Records that faults ended the newest round, without waiting for the other workers.
pub fn Delays.record_loss(edit self) {
  if edit @recent.last() is some(newest) { newest.is_lost = true }
}

pub fn Delays.choose_overlap(self, lowest: Size, highest: Size) -> Size {
  require lowest <= highest < @workers()
  claim lowest <= result <= highest

  var best = @workers_to_cover().clamp(lowest, highest)
  if best == highest { return best }

  rounds = @rounds_to_judge()
  var best_time = @time_with(best, rounds)
  for overlap in best + 1..=highest {
    time = @time_with(overlap, rounds)
    if time < best_time { (best, best_time) = (overlap, time) }
  }

  best
}

// Counts the workers that may never answer, which is all of them while nothing is known.
pub fn Delays.workers_to_cover(self) -> Int {
  rounds = @rounds_to_judge()

  // Whoever is silent in one round is silent in the later ones too, so the last has the most.
  if rounds == 0 { @workers() } else { @silent_or_faulty(@recent[rounds - 1].number) }
}

// Counts the workers that haven't been heard from in this round or a later one, and those that have
// faulted since they were.
pub fn Delays.silent_or_faulty(self, number: Int) -> Int {
  var count = 0
  for worker, heard in @last_heard {
    if heard < number or heard <= @last_fault[worker] { count += 1 }
  }

  count
}

// The newest round is left out if it only lacks workers that it didn't wait for, who may be just a
// moment behind.
fn Delays.rounds_to_judge(self) -> Size {
  newest = @recent.last() else return 0
  @recent.size - Int(newest.is_lost or 0 < @workers() - newest.paces.size <= newest.overlap)
}

fn Delays.time_with(self, overlap: Int, rounds: Size) -> Duration {
  var time = 0s
  for at in 0..rounds {
    time += @recent[at].paces[@workers() - 1 - overlap] * (overlap + 1)
  }

  time
}
