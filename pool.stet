// The state that a caller and its workers share. Each of a Pool's methods holds its lock.
part of threads

// The runtime has 256 threads, and one is the caller's.
pub const max_workers = 255

// From this many items on, clearing a vector takes longer than waking a thread to do it.
const long_vector_size = 1 << 17

// A thread takes some 10 µs to wake. If rounds come faster than this, that's much of their time, so
// the caller stays awake for the total, and the workers are woken ahead of the next round.
const brisk_round = 100us

// What the threads share. An Input is what a round's partial sums are computed from.
pub unique port type Pool<Input: Owned> {
  coordinator: Coordinator,
  state: State<Input> = :stopped,
  // A caller holds the one permit from the start of its round until it has its quorum.
  turns: semaphore.Semaphore,
  last_start: MonotonicTime? = none,
  is_brisk: Bool = false,
  // For each worker, the last round whose long reply has been dropped.
  dropped: List<Int>,
  setup: Setup,
}
  // The job is the coordinator's open round, so only replies to that job can complete it.
  claim if @state is :working(job) { identical(@coordinator.open, some(job.round)) }

// What doesn't change during a run, so that a thread need only ask for it once.
//
// Waking a thread is a system call, and the thread's first act is to ask for the pool's lock. So
// the two wakes that every round needs are sent after the lock is released.
internal type Setup {
  // A caller may wait or wake so late that its run has stopped and another has started.
  run_number: Int = 0,
  has_long_vectors: Bool,
  tracks_delays: Bool,
  job_posted: tasks.Notify,
  round_ended: tasks.Notify,
  stopping: tasks.Notify,
}

type State<Input: Owned> =
  | stopped
  | idle
  | working(Job<Input>)
  | complete(Quorum)
  | lost(RoundId, Loss)

internal type Job<Input: Owned> { round: Round, input: Frozen<Input>, start: MonotonicTime }

// How far a worker has got in a round, which it started `backlog` late.
internal type Progress { worker: Int, partitions_done: Int, backlog: Duration }

internal type Delivery = kept | ended_round(is_brisk: Bool) | dropped

pub data TooManyWorkers {}

TooManyWorkers is Shown {
  fn text(self) -> Text { "a pool has threads for at most {max_workers} workers" }
}

pub fn Pool.new(take config: Config) -> Pool<Input> fails BadConfig | TooManyWorkers uses tasks {
  if config.partition_bounds.size > max_workers { fail TooManyWorkers {} }

  has_long_vectors = config.vector_size >= long_vector_size
  coordinator = Coordinator.new(config)
  tracks_delays = coordinator.tracks_delays()
  Pool {
    dropped: List.filled(coordinator.workers(), 0),
    coordinator,
    turns: semaphore.Semaphore.new(1),
    setup: Setup {
      has_long_vectors,
      tracks_delays,
      job_posted: tasks.Notify.new(),
      round_ended: tasks.Notify.new(),
      stopping: tasks.Notify.new(),
    },
  }
}

internal fn Pool.setup(self) -> Setup { @setup }

// Returns the number of workers.
internal fn Pool.start(edit self) -> Size {
  @setup.run_number += 1
  @state = :idle
  @coordinator.workers()
}

internal fn Pool.stop(edit self) uses tasks {
  @state = :stopped
  @setup.stopping.wake_all()
  @setup.round_ended.wake_all()
}

internal fn Pool.is_stopped(self) -> Bool { @state is :stopped }

internal fn Pool.is_in_run(self, run_number: Int) -> Bool {
  @state is not :stopped and @setup.run_number == run_number
}

internal fn Pool.handle_turn(edit self, request: semaphore.Request) -> semaphore.Response
    uses tasks {
  @turns.handle(request)
}

internal fn Pool.check_weights(self, weights: [Int]) fails BadWeights {
  @coordinator.plan.check_weights(weights)
}

// It's the caller's turn, so a round that's still here was left by one that was stopped.
internal fn Pool.begin(
  edit self,
  run_number: Int,
  take input: Frozen<Input>,
  weights: [Int]? = none,
) -> RoundId fails NoTotal uses Clock {
  claim succeeds == (old @state is not :stopped and old @setup.run_number == run_number)
  claim if succeeds {
    @state is :working(job)
      and job.round.id == result
      and identical(job.input, old input)
      and match weights {
        some(asked) => job.round.weights is some(given) and given == asked
        none => job.round.weights is none
      }
  } else {
    identical(@state, old @state)
  }

  if not @is_in_run(run_number) { fail :not_running }

  now = Clock.monotonic()
  @is_brisk = @last_start is some(start) and now - start < brisk_round
  @last_start = now
  round = match weights {
    some(given) => @coordinator.begin_weighted_round(now, given) catch _ {
      panic("weighted_sum has checked the weights")
    }
    none => @coordinator.begin_round(now)
  }

  id = round.id
  @state = :working(Job { round, input, start: now })
  id
}

internal fn Pool.is_in_brisk_round(self) -> Bool { @is_brisk and @state is :working(_) }

internal fn Pool.job_after(self, number: Int) -> Job<Input>? {
  if @state is :working(job) and job.round.id.number > number { job } else { none }
}

internal fn Pool.is_working_on(self, id: RoundId) -> Bool {
  @state is :working(job) and job.round.id == id
}

// Like `is_working_on`, but also records a worker's progress if so, under the same lock.
internal fn Pool.record_if_working_on(edit self, id: RoundId, progress: Progress) -> Bool
    uses Clock {
  if not @is_working_on(id) { return false }
  @record_progress(id, progress)
  true
}

internal fn Pool.record_progress(edit self, id: RoundId, progress: Progress) uses Clock {
  now = Clock.monotonic()
  @coordinator.record_progress(id, progress.worker, progress.partitions_done, now, progress.backlog)
}

internal fn Pool.deliver(edit self, take reply: Reply, backlog: Duration) -> Delivery uses Clock {
  // A reply either changes nothing that a caller sees, or ends the job that it was made for.
  claim if result is :ended_round(_) {
    old @state is :working(job)
      and job.round.id == old reply.round
      and ((@state is :complete(quorum) and identical(quorum.round, job.round))
        or (@state is :lost(lost, _) and lost == job.round.id))
  } else {
    identical(@state, old @state)
  }

  receipt = @coordinator.receive(reply, Clock.monotonic(), backlog)
  @state.follow(receipt, @is_brisk)
}

internal fn Pool.report_fault(edit self, id: RoundId, take fault: Fault) -> Delivery uses Clock {
  // A fault either changes nothing that a caller sees, or loses the job that it came in.
  claim if result is :ended_round(_) {
    old @state is :working(job) and job.round.id == id and @state is :lost(lost, _) and lost == id
  } else {
    identical(@state, old @state)
  }

  receipt = @coordinator.report_fault(id, fault, Clock.monotonic())
  @state.follow(receipt, @is_brisk)
}

// Ends the job if the coordinator has ended its round. If that was given up, nobody is waiting.
fn State.follow(edit self, take receipt: Receipt, is_brisk: Bool) -> Delivery {
  match take receipt {
    :kept => return :kept
    :complete(quorum) => {
      if self is not :working(_) { return :dropped }
      self = :complete(quorum)
    }
    :lost(why) => {
      :working(job) = self else return :dropped
      self = :lost(job.round.id, why)
    }
    :late | :duplicate => return :dropped
  }

  :ended_round(is_brisk)
}

internal fn Pool.mark_dropped(edit self, number: Int, workers: [Int]) uses tasks {
  for worker in workers { @dropped[worker] = max(@dropped[worker], number) }
  @setup.job_posted.wake_all()
}

// Whether a worker's reply to this round has been dropped, or there's a newer round to work on.
internal fn Pool.is_past(self, number: Int, worker: Int) -> Bool {
  @dropped[worker] >= number or (@state is :working(job) and job.round.id.number > number)
}

// Whether the pool still has this round, which it doesn't once the round's run has stopped.
fn Pool.is_turn_of(self, id: RoundId) -> Bool {
  match @state {
    :working(job) => job.round.id == id
    :complete(quorum) => quorum.round.id == id
    :lost(lost, _) => lost == id
    :stopped | :idle => false
  }
}

internal fn Pool.collect(edit self, id: RoundId) -> Quorum? fails NoTotal {
  claim if succeeds and result is some(quorum) {
    quorum.round.id == id
  } else if fails :lost(why) {
    old @state is :lost(lost, cause) and lost == id and cause == why
  } else {
    identical(@state, old @state)
  }

  if not @is_turn_of(id) { fail :not_running }
  if @state is :working(_) { return none }

  match take replace(edit @state, :idle) {
    :complete(quorum) => quorum
    :lost(_, why) => fail :lost(why)
    else => panic("the round has ended")
  }
}

internal fn Pool.give_up(edit self, id: RoundId) uses Clock {
  claim identical(@state, old @state)
    or (old @state is :working(job) and job.round.id == id)
    or (old @state is :complete(quorum) and quorum.round.id == id)
    or (old @state is :lost(lost, _) and lost == id)

  if not @is_turn_of(id) { return }

  @state = :idle
  @coordinator.give_up(id, Clock.monotonic())
}
