// Remembers how long workers took in recent rounds, and chooses the overlap that would have got
// through those rounds soonest.
//
// With an overlap of s, each worker has s + 1 partitions, and the s slowest aren't waited for. So a
// round takes s + 1 times the pace of the slowest worker that's left.
//
// With less overlap, a worker would have had just the first few of the same partitions. So a lower
// overlap is judged by those alone, and not by the rest or by any lateness that they caused.
import ./ending { Ending }

type Timing {
  number: Int,
  overlap: Size,
  start: MonotonicTime,
  // The last time that it's known to have been open.
  open_until: MonotonicTime,
  status: Status = :open,
  // A pace is a worker's delay for each partition that it did. For each overlap up to the round's,
  // these are the paces over that overlap's partitions that are known so far, fastest first.
  paces: List<List<Duration>>,
}

type Status = open | ended | lost

fn Timing.add(edit self, overlap: Int, pace: Duration) {
  edit sorted = @paces[overlap]
  sorted.insert(sorted.partition_point(other => other <= pace), pace)
}

// A higher overlap than the round's has to be guessed at, by taking the paces to stay as they were.
fn Timing.paces_with(self, overlap: Int) -> [Duration] { @paces[min(overlap, @overlap)] }

// A worker's word that by `time` it had done this many partitions of round `number`, which it
// started `backlog` late.
type Report {
  number: Int,
  partitions: Int,
  time: MonotonicTime,
  backlog: Duration,
  // Whether it has partitions left, in a round that's still open.
  goes_on: Bool,
} where partitions > 0

// The worker's pace from when it got to the round.
fn Report.own_pace(self, timing: Timing) -> Duration {
  (@time - timing.start - @backlog) / @partitions
}

type Worker {
  // The newest round that it has reported on.
  last_begun: Int = 0,
  // The newest round that it's known to be done with. That and the earlier ones have all its paces.
  last_done: Int = 0,
  // The newest round that it faulted in, or 0.
  last_fault: Int = 0,
  // The last time that it's known to have had something to do.
  busy_until: MonotonicTime = MonotonicTime.distant_past(),
  // A partition is *early* if the worker went on from it while the round was open. At an overlap
  // that gives it only early partitions, it would have been done in time. These are its own paces
  // at those overlaps, in the round that it last began.
  early_paces: List<Duration> = [],
  // How many early partitions it had in the round that it began before that.
  previous_early_count: Size = 0,
}

// Whether a report on this round would count. Only a later round than its fault's can show that a
// worker is well again.
fn Worker.is_unheard_in(self, number: Int) -> Bool { number > max(@last_done, @last_fault) }

// A worker has one round at a time, so it has finished, dropped or skipped all those before this.
fn Worker.move_on_to(edit self, number: Int) {
  @last_done = number - 1
  @last_begun = number
  @previous_early_count = @early_paces.size
  @early_paces.clear()
}

// The lowest overlap at which an unfinished round doesn't have this worker's pace yet.
fn Worker.first_untimed_overlap(self, number: Int) -> Size {
  if number == @last_begun { @early_paces.size } else { 0 }
}

// Whether this overlap would have left it free in time for the round that it last began.
fn Worker.would_be_free_with(self, overlap: Int) -> Bool { overlap < @previous_early_count }

// How long the worker had nothing to do between this round's end and the next one's start. If it
// has faulted in a later round, it's only known to have been busy with that one.
fn Worker.rest_after(self, timing: Timing, next_start: MonotonicTime) -> Duration {
  var since = timing.open_until
  if timing.number >= @last_fault { since = max(since, @busy_until) }
  max(next_start - since, 0s)
}

pub type Delays { capacity: Size, recent: Deque<Timing> = Deque(), by_worker: List<Worker> }

pub fn Delays.new(workers: Size, capacity: Size) -> Delays {
  Delays { capacity, by_worker: List.filled(workers, Worker {}) }
}

pub fn Delays.workers(self) -> Size { @by_worker.size }

// With a capacity of 0 no round is remembered, and so every report is ignored.
pub fn Delays.are_tracked(self) -> Bool { @capacity > 0 }

// Rounds are numbered from 1 up, with no gaps.
pub fn Delays.begin_round(edit self, number: Int, overlap: Size, now: MonotonicTime) {
  if not @are_tracked() { return }

  @advance_to(now)
  var paces = List<List<Duration>>()
  if @recent.size >= @capacity and take @recent.pop_front() is some(oldest) {
    paces = take oldest.paces
    paces.truncate(overlap + 1)
    for edit sorted in paces { sorted.clear() }
  }

  paces.grow_to(overlap + 1, [])
  @recent.push_back(Timing { number, overlap, start: now, open_until: now, paces })
}

// Records that a worker has done this many partitions of a round, which an earlier round or a wait
// for a core kept it from starting for `backlog`. If the round is open and the worker has
// partitions left, it's taken to go on with them.
pub fn Delays.record(
  edit self,
  number: Int,
  worker: Int,
  partitions: Int,
  now: MonotonicTime,
  backlog: Duration = 0s,
) {
  require partitions > 0

  @advance_to(now)
  newest = @recent.last() else return
  edit reporter = @by_worker[worker]
  if number > newest.number or not reporter.is_unheard_in(number) { return }

  goes_on = number == newest.number and newest.status is :open and partitions <= newest.overlap
  report = Report { number, partitions, time: now, backlog, goes_on }

  // If the round has been forgotten then so have those before it, and there's nothing to time.
  position = Size.of(@recent.size - 1 - (newest.number - number))
  if number > reporter.last_begun {
    if position is some(at) { reporter.date_skipped_rounds(edit @recent, at, report) }
    reporter.move_on_to(number)
  }

  if position is some(at) { reporter.time_round(edit @recent[at], report) }
  if not goes_on { reporter.last_done = number }
  reporter.busy_until = now
}

// Gives the worker its paces in the rounds that it left unfinished, on its way to the one that it
// has reported on, which is `recent[reported]`.
fn Worker.date_skipped_rounds(self, edit recent: Deque<Timing>, reported: Size, report: Report) {
  var idle = 0s
  for at in reverse 0..reported {
    if recent[at].number <= @last_done { break }

    (own_pace, next_start) = (report.own_pace(recent[reported]), recent[at + 1].start)
    edit skipped = recent[at]
    rest = @rest_after(skipped, next_start)
    idle += rest

    // One wait would have ended the stall, so a skipped round counts only its own stretch of it.
    stretch = next_start - skipped.start - rest
    pace = min((report.time - skipped.start - idle) / report.partitions, own_pace + stretch)
    for overlap in @first_untimed_overlap(skipped.number)..skipped.paces.size {
      skipped.add(overlap, @early_paces.get(overlap) else pace)
    }
  }
}

// Gives the worker its pace in the round that it has reported on. If it goes on, that's only at the
// overlaps that would have given it no more partitions than it has done.
fn Worker.time_round(edit self, edit timing: Timing, report: Report) {
  // A worker that's steadily slow starts up to one partition late, and only because of the overlap:
  // with less, the earlier round would have waited for it. So that much of a backlog isn't counted.
  // Any more is a stall, which may have held this round up.
  own_pace = report.own_pace(timing)
  pace = (report.time - timing.start - min(report.backlog, own_pace)) / report.partitions

  timed_overlaps = if report.goes_on { report.partitions } else { timing.paces.size }
  for overlap in @first_untimed_overlap(report.number)..timed_overlaps {
    timing.add(overlap, if @would_be_free_with(overlap) { own_pace } else { pace })
  }

  if report.goes_on { @early_paces.grow_to(report.partitions, own_pace) }
}

// A fault has no pace, however quick it was. Its round is dated like one that the worker skipped.
pub fn Delays.record_fault(edit self, number: Int, worker: Int, time: MonotonicTime? = none) {
  @by_worker[worker].last_fault = max(@by_worker[worker].last_fault, number)
  if time is some(now) {
    @advance_to(now)
    @by_worker[worker].busy_until = now
  }
}

// Records how the newest round ended.
pub fn Delays.end_round(edit self, ending: Ending) {
  edit newest = @recent.last() else return
  match ending {
    :in_time(now) | :given_up(now, _) => (newest.status, newest.open_until) = (:ended, now)
    :lost_to_faults => newest.status = :lost
  }
}

fn Delays.advance_to(edit self, now: MonotonicTime) {
  if edit @recent.last() is some(newest) and newest.status is :open { newest.open_until = now }
}

pub fn Delays.choose_overlap(self, lowest: Size, highest: Size) -> Size {
  require lowest <= highest < @workers()
  claim lowest <= result <= highest

  var best = @workers_to_cover().clamp(lowest, highest)
  if best == highest { return best }

  rounds = @rounds_to_judge()
  var best_time = @time_with(best, rounds)
  for overlap in best + 1..=highest {
    time = @time_with(overlap, rounds)
    if time < best_time { (best, best_time) = (overlap, time) }
  }

  best
}

// Counts the workers that may never answer, which is all of them while nothing is known.
pub fn Delays.workers_to_cover(self) -> Int {
  rounds = @rounds_to_judge()

  // Whoever is silent in one round is silent in the later ones too, so the last has the most.
  if rounds == 0 { @workers() } else { @silent_or_faulty(@recent[rounds - 1].number) }
}

// Counts the workers that aren't known to be done with this round, and those that have faulted
// since they were last done with one.
pub fn Delays.silent_or_faulty(self, number: Int) -> Int {
  @by_worker.count(worker => worker.last_done < number or worker.last_done <= worker.last_fault)
}

// The newest round is left out if it only lacks workers that it didn't wait for, who may be just a
// moment behind.
fn Delays.rounds_to_judge(self) -> Size {
  newest = @recent.last() else return 0
  unheard = @workers() - newest.paces[newest.overlap].size
  @recent.size - Int(newest.status is :lost or 0 < unheard <= newest.overlap)
}

fn Delays.time_with(self, overlap: Int, rounds: Size) -> Duration {
  var time = 0s
  for at in 0..rounds {
    time += @recent[at].paces_with(overlap)[@workers() - 1 - overlap] * (overlap + 1)
  }

  time
}
