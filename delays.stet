// Remembers how long workers took in recent rounds, and chooses the overlap that would have got
// through those rounds soonest.
//
// With an overlap of s, each worker has s + 1 partitions, and the s slowest aren't waited for. So a
// round takes s + 1 times the pace of the slowest worker that's left.

// A pace is a worker's delay for each partition that it did, or none while the worker is silent.
type Timing { number: Int, overlap: Size, start: MonotonicTime, paces: List<Duration?> }

pub type Delays { workers: Size, capacity: Size, recent: Deque<Timing> = Deque() }

pub fn Delays.new(workers: Size, capacity: Size) -> Delays { Delays { workers, capacity } }

pub fn Delays.begin_round(edit self, number: Int, overlap: Size, now: MonotonicTime) {
  @recent.push_back(Timing { number, overlap, start: now, paces: List.filled(@workers, none) })
  if @recent.size > @capacity { _ = @recent.pop_front() }
}

// Records that a worker has done this many partitions of a round. If it skipped earlier rounds to
// get there, they too would have had to wait for it until now.
pub fn Delays.record(edit self, number: Int, worker: Int, partitions: Int, now: MonotonicTime) {
  require partitions > 0

  for at in 0..@recent.size {
    edit timing = @recent[at]
    if timing.number <= number and timing.paces[worker] is none {
      timing.paces[worker] = (now - timing.start) / partitions
    }
  }
}

pub fn Delays.choose_overlap(self, lowest: Size, highest: Size) -> Size {
  require lowest <= highest < @workers
  claim lowest <= result <= highest

  rounds = @known_paces()

  // With nothing known, take the most cover. Otherwise cover the silent, who may never answer.
  fewest_heard = rounds.map(paces => paces.size).min() else return highest
  var best = (@workers - fewest_heard).clamp(lowest, highest)
  for overlap in best + 1..=highest {
    if @time_with(overlap, rounds) < @time_with(best, rounds) { best = overlap }
  }

  best
}

// For each round that can be judged, the paces of the workers that were heard from, fastest first.
fn Delays.known_paces(self) -> List<List<Duration>> {
  var rounds = List<List<Duration>>()
  for at, timing in @recent {
    var paces = timing.paces.filter_map(pace => pace)

    // The workers that the newest round did without may be only a moment behind.
    if at == @recent.size - 1 and 0 < @workers - paces.size <= timing.overlap { continue }
    paces.sort()
    rounds.push(paces)
  }

  rounds
}

fn Delays.time_with(self, overlap: Int, rounds: [List<Duration>]) -> Duration {
  var time = 0s
  for paces in rounds { time += paces[@workers - 1 - overlap] * (overlap + 1) }
  time
}
