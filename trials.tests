// Plays whole runs on a simulated clock, for the tests of how the overlap is chosen.
import random
import sim
import tasks
import ./gradsum { Config }
import ./pools { Workers, pool_of }
import ./threads

// Up to round `until`, a burst of stalls begins every so many rounds, with one stall to a round.
// The workers take them in turn, and stall in their first partition. Each stall of a burst is 5 ms
// shorter than the last, so that they end at about the same time.
pub data Stalls { length: Duration, every: Int, burst: Int = 1, until: Int = Int.max_value() }

// For this many rounds at the start, these take the place of a trial's own paces and stalls.
pub data Opening { rounds: Size, paces: List<Duration>? = none, stalls: Stalls? = none }

// A worker that takes this long outlasts any run.
pub const hung = 1_000_000h

const no_limit = 1000h

// In this round alone, these workers stall after they've done `done` partitions.
pub data Hiccup { round: Int, workers: List<Int>, length: Duration, done: Int = 0 }

pub data Trial {
  paces: List<Duration> = List.filled(8, 2ms),
  // A partition takes its size times its worker's pace. With none, each size is 1.
  sizes: List<Int>? = none,
  hiccups: List<Hiccup> = [],
  stalls: Stalls? = none,
  opening: Opening = Opening { rounds: 0 },
  // With a seed, each worker stalls at random instead, in one round of `stalls.every`.
  seed: Int? = none,
  rounds: Size = 300,
  // The caller gives a round up after `limit`, except in this many at the start.
  limit: Duration = no_limit,
  unlimited_rounds: Size = 0,
  // The caller rests for this long after each round.
  pause: Duration = 0s,
  work_budget: Int = 4,
  min_overlap: Size = 0,
  history: gradsum.History = 32,
}

// The overlaps are those of the rounds that gave totals, and the timeouts are round numbers.
pub data Run { overlaps: List<Int> = [], timeouts: List<Int> = [], time: Duration = 0s }

fn Trial.config(self) -> Config {
  Config {
    partition_bounds: List.filled(@paces.size, 1_000_000),
    vector_size: 1,
    work_budget: @work_budget,
    min_overlap: @min_overlap,
    history: @history,
  }
}

// Rounds count from 1.
fn Trial.limit_for(self, round: Int) -> Duration {
  if round <= @unlimited_rounds { no_limit } else { @limit }
}

fn Trial.size_of(self, partition: Int) -> Int {
  if @sizes is some(sizes) { sizes[partition] } else { 1 }
}

fn Trial.pace_in(self, round: Int, worker: Int) -> Duration {
  if round <= @opening.rounds and @opening.paces is some(paces) {
    paces[worker]
  } else {
    @paces[worker]
  }
}

fn Trial.stalls_in(self, round: Int) -> Stalls? {
  if round <= @opening.rounds { @opening.stalls else @stalls } else { @stalls }
}

fn Trial.time_for(self, round: Int, piece: threads.Piece) -> Duration {
  delay = @hiccup_for(round, piece) else @stall_for(round, piece) else 0s
  @pace_in(round, piece.worker) * @size_of(piece.partition) + delay
}

fn Trial.hiccup_for(self, round: Int, piece: threads.Piece) -> Duration? {
  done = (piece.partition - piece.worker).floor_mod(@paces.size)
  @hiccups.first_where(hiccup => {
    hiccup.round == round and hiccup.done == done and hiccup.workers.has(piece.worker)
  })?.length
}

fn Trial.stall_for(self, round: Int, piece: threads.Piece) -> Duration? {
  stalls = try @stalls_in(round)
  if piece.partition != piece.worker { return none }

  match @seed {
    some(seed) => stalls.drawn((seed * @rounds + round) * @paces.size + piece.worker)
    none => stalls.in_burst(round, piece.worker, @paces.size)
  }
}

fn Stalls.drawn(self, seed: Int) -> Duration? {
  var rng = random.new(seed)
  if rng.below(@every) == 0 { @length } else { none }
}

fn Stalls.in_burst(self, round: Int, worker: Int, workers: Int) -> Duration? {
  (bursts, place) = (round / @every, round % @every)
  is_due = bursts > 0 and place < @burst and round <= @until
  is_its_turn = (bursts * @burst + place) % workers == worker
  if is_due and is_its_turn { @length - 5ms * place } else { none }
}

fn partial_sum(round: Int, partition: Int) -> Int { round << partition }

fn Trial.plain_sum(self, round: Int) -> Int { round * ((1 << @paces.size) - 1) }

pub fn Trial.on_pool(self) -> Run {
  sim.set_max_delay(0ms)
  with Workers = pool_of(@config()) {
    pools.on_pool(
      (round, piece, edit sum) => {
        _ = tasks.sleep(@time_for(round, piece))
        sum[0] += partial_sum(round, piece.partition)
      },
      () => @call_pool(),
    )
  }
}

fn Trial.call_pool(self) -> Run {
  start = Clock.monotonic()
  var run = Run {}
  for round in 1..=@rounds {
    if round > 1 and @pause > 0s { _ = tasks.sleep(@pause) }
    limit = @limit_for(round)
    total = tasks.limit_waits(limit, () => threads.sum(Workers, round)) catch :interrupted {
      run.timeouts.push(round)
      continue
    }

    expect total.values == [@plain_sum(round)] and @min_overlap <= total.missing.size < @work_budget
    run.overlaps.push(total.missing.size)
  }

  Run { ..run, time: Clock.monotonic() - start }
}

// A worker's part in a round, whose current partition is done at `due`.
type Task { round: gradsum.Round, done: Int, due: MonotonicTime, backlog: Duration }

// A caller who runs their own workers, and reports their times as README.md says. Without
// `reports_each_partition`, it leaves out the progress that's made in an open round.
type Lab {
  trial: Trial,
  reports_each_partition: Bool,
  coordinator: gradsum.Coordinator,
  now: MonotonicTime,
  busy: Map<Int, Task> = Map(),
  run: Run = Run {},
}

pub fn Trial.on_coordinator(self, reports_each_partition: Bool = true) -> Run {
  start = Clock.monotonic()
  var lab = Lab {
    trial: self,
    reports_each_partition,
    coordinator: gradsum.Coordinator.new(@config()),
    now: start,
  }

  for _ in 0..@rounds { lab.play_round() }
  Run { ..lab.run, time: lab.now - start }
}

fn Lab.play_round(edit self) {
  (round, began) = (@coordinator.begin_round(@now), @now)
  expect @trial.min_overlap <= round.overlap < @trial.work_budget
  for worker in 0..round.workers() {
    if not @busy.has(worker) { @start_partition(worker, round, 0, 0s) }
  }

  deadline = began + @trial.limit_for(round.id.number)
  while @coordinator.is_open(round.id) and @wait_for_worker(deadline) is some(worker) {
    @end_partition(worker, round, began)
  }

  if @coordinator.is_open(round.id) { @run.timeouts.push(round.id.number) }
  if @trial.pause == 0s { return }

  @coordinator.give_up(round.id, @now)
  rested = @now + @trial.pause
  while @wait_for_worker(rested) is some(worker) { @end_partition(worker, round, began) }
}

// Returns the next worker to end a partition, or none if the deadline comes first.
fn Lab.wait_for_worker(edit self, deadline: MonotonicTime) -> Int? {
  if @busy.keys().min_by(key => @busy[key].due) is some(worker) and @busy[worker].due < deadline {
    @now = @busy[worker].due
    return worker
  }

  @now = deadline
  none
}

fn Lab.start_partition(edit self, worker: Int, round: gradsum.Round, done: Int, backlog: Duration) {
  piece = threads.Piece { partition: round.partitions(worker)[done], worker }
  @busy[worker] = Task { round, done, due: @now + @trial.time_for(round.id.number, piece), backlog }
}

fn Lab.end_partition(edit self, worker: Int, newest: gradsum.Round, began: MonotonicTime) {
  task = @busy.swap_remove(worker) else panic("that worker is busy")
  (id, done) = (task.round.id, task.done + 1)
  if done > task.round.overlap {
    sums = task.round.partitions(worker).map(partition => [partial_sum(id.number, partition)])
    reply = task.round.encode(worker, sums.map(sum => sum[..]))
    if @coordinator.receive(reply, @now, task.backlog) is :complete(enough) {
      expect enough.total() == [@trial.plain_sum(id.number)]
      @run.overlaps.push(task.round.overlap)
    }
  } else if @coordinator.is_open(id) {
    if @reports_each_partition {
      @coordinator.record_progress(id, worker, done, @now, task.backlog)
    }

    @start_partition(worker, task.round, done, task.backlog)
  } else {
    @coordinator.record_progress(id, worker, done, @now, task.backlog)
  }

  if id != newest.id and @coordinator.is_open(newest.id) {
    @start_partition(worker, newest, 0, @now - began)
  }
}

// Plays it on a Pool, and on a Coordinator with and without reports of each partition.
pub fn Trial.in_each_way(self) -> List<Run> {
  [@on_pool(), @on_coordinator(), @on_coordinator(reports_each_partition: false)]
}

// How long the run takes at each overlap that its budget allows.
pub fn Trial.held_times(self) -> List<Duration> {
  List.filled_by(@work_budget, overlap => {
    Trial { ..self, min_overlap: overlap, work_budget: overlap + 1 }.on_pool().time
  })
}

// How long a round takes with this overlap, if nothing stalls and all the workers are free for it.
pub fn Trial.steady_round(self, overlap: Int) -> Duration {
  workers = @paces.size
  times = List.filled_by(workers, worker => {
    sizes = List.filled_by(overlap + 1, done => @size_of((worker + done) % workers))
    @paces[worker] * sizes.sum()
  })

  times.sorted()[workers - 1 - overlap]
}

pub fn Trial.quickest_round(self) -> Duration {
  var quickest = @steady_round(@min_overlap)
  for overlap in @min_overlap..@work_budget { quickest = min(quickest, @steady_round(overlap)) }
  quickest
}

// Draws 2 to 8 workers with steady paces, of which about a quarter are slow. The partitions are
// equal, or cut to suit their own workers, or of any size.
pub fn steady_trial(edit rng: random.Rng) -> Trial {
  workers = 2 + rng.below(7)
  paces = List.filled_by(workers, _ => {
    10us * (100 + rng.below(20)) * if rng.below(4) == 0 { 2 + rng.below(9) } else { 1 }
  })

  sizes = match rng.below(3) {
    0 => List.filled(workers, 60)
    1 => paces.map(pace => 60ms / pace)
    else => List.filled_by(workers, _ => 6 + rng.below(55))
  }

  work_budget = 2 + rng.below(workers - 1)
  min_overlap = if rng.below(4) == 0 { rng.below(work_budget) } else { 0 }
  Trial { paces, sizes, work_budget, min_overlap, history: [2, 8, 32][rng.below(3)] }
}
