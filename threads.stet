// Runs each worker on a thread of its own. The threads last from round to round, so the next round
// begins while a straggler is still busy with the last.
//
//     locked port Workers = threads.Pool<Model>
//
//     fn fit() -> Model {
//       var model = Model {}
//       for _ in 0..100 { model.step(threads.sum(Workers, model).values) }
//       model
//     }
//
//     model = with Workers = threads.Pool<Model>.new(config) {
//       threads.run(
//         Workers,
//         count => cores.each(count, thread => threads.serve(Workers, thread, add_gradient)),
//         fit,
//       )
//     }

pub module

import semaphore
import tasks
import ./gradsum { BadConfig, BadPartialSum, Config, Coordinator, Quorum, Reply, Round, RoundId }
import ./gradsum { BadWeights, Fault, Loss, Receipt }
import ./round { Encoder, is_zeros }

// The runtime has 256 threads, and one is the caller's.
pub const max_workers = 255

// From this many items on, clearing a vector takes longer than waking a thread to do it.
const long_vector_size = 1 << 17

// A thread takes some 10 µs to wake. If rounds come faster than this, that's much of their time, so
// the caller stays awake for the total, and the workers are woken ahead of the next round.
const brisk_round = 100us

// The caller looks this many times before it sleeps, about a microsecond apart.
const max_looks = 20
const clock_reads_per_look = 40

// What the threads share. An Input is what a round's partial sums are computed from.
pub unique port type Pool<Input: Owned> {
  coordinator: Coordinator,
  state: State<Input> = :stopped,
  // A caller holds the one permit from the start of its round until it has its quorum.
  turns: semaphore.Semaphore,
  last_start: MonotonicTime? = none,
  is_brisk: Bool = false,
  // For each worker, the last round whose long reply has been dropped.
  dropped: List<Int>,
  setup: Setup,
}
  // The job is the coordinator's open round, so only replies to that job can complete it.
  claim if @state is :working(job) { identical(@coordinator.open, some(job.round)) }

// What doesn't change during a run, so that a thread need only ask for it once.
//
// Waking a thread is a system call, and the thread's first act is to ask for the pool's lock. So
// the two wakes that every round needs are sent after the lock is released.
internal type Setup {
  // A caller may wait or wake so late that its run has stopped and another has started.
  run_number: Int = 0,
  has_long_vectors: Bool,
  job_posted: tasks.Notify,
  round_ended: tasks.Notify,
  stopping: tasks.Notify,
}

type State<Input: Owned> =
  | stopped
  | idle
  | working(Job<Input>)
  | complete(Quorum)
  | lost(RoundId, Loss)

internal type Job<Input: Owned> { round: Round, input: Frozen<Input>, start: MonotonicTime }

internal type Delivery = kept | ended_round(is_brisk: Bool) | dropped

// How a worker's part in a round ended.
type Outcome = replied(Reply) | faulted(Fault) | abandoned(partitions_done: Int) | canceled

// One partition, and the worker that's adding it up. The answer mustn't depend on the worker.
pub data Piece { partition: Int, worker: Int }

// A round's total, and the workers that it did without. There are as many of those as its overlap.
// The faults are those that came before the round ended, in worker order.
pub data Total { values: List<Int>, missing: List<Int>, faults: List<Fault> = [] }

pub data TooManyWorkers {}

pub type NoTotal =
  | interrupted  // The call timed out or was canceled, and its run goes on.
  | not_running  // Its run is over, or there was none, so it's no use trying again.
  | lost(Loss)   // Workers went wrong in its round, and its run goes on.

TooManyWorkers is Shown {
  fn text(self) -> Text { "a pool has threads for at most {max_workers} workers" }
}

NoTotal is Shown {
  fn text(self) -> Text {
    match self {
      :interrupted => "the round was canceled or timed out before enough workers had replied"
      :not_running => "threads.sum was called outside threads.run, or outlasted it"
      :lost(why) => "{why}"
    }
  }
}

pub fn Pool.new(take config: Config) -> Pool<Input> fails BadConfig | TooManyWorkers uses tasks {
  if config.partition_bounds.size > max_workers { fail TooManyWorkers {} }

  has_long_vectors = config.vector_size >= long_vector_size
  coordinator = Coordinator.new(config)
  Pool {
    dropped: List.filled(coordinator.workers(), 0),
    coordinator,
    turns: semaphore.Semaphore.new(1),
    setup: Setup {
      has_long_vectors,
      job_posted: tasks.Notify.new(),
      round_ended: tasks.Notify.new(),
      stopping: tasks.Notify.new(),
    },
  }
}

// Starts the workers, calls `body`, and returns its result once they have all stopped. Call it from
// main's own task, and only once at a time for each pool.
//
// Only a program or a fully trusted package may start threads. So that's left to `start_threads`,
// which should be `count => cores.each(count, thread => threads.serve(pool, thread, partial_sum))`.
pub fn run<Input: Owned, Answer, E>(
  pool: port Pool<Input>,
  start_threads: fn(Int) fails E,
  body: concurrent fn() -> Answer fails E,
) -> Answer fails E uses tasks {
  workers = pool.start()
  (_, answer) = tasks.all(
    () => start_threads(workers + 1) catch failure {
      // This failure cancels the body, whose sums mustn't take that for a timeout.
      pool.stop()
      fail failure
    },
    () => {
      finished = body()
      pool.stop()
      finished
    },
  ) catch failure {
    pool.stop()
    fail failure
  }

  answer
}

// Does one thread's share of every round, until the run ends.
//
// `partial_sum(input, piece, sum)` adds up one partition into `sum`, which starts as zeros. It has
// to give the same answer on every thread. If it fails or breaks a bound, the whole run fails.
// With `survive_faults` that's only a fault, and `serve_with_reasons` gives the failure's text.
pub fn serve<Input: Owned, E>(
  pool: port Pool<Input>,
  thread: Int,
  partial_sum: concurrent fn(Input, Piece, edit [Int]) fails E,
) fails BadPartialSum | E uses tasks, Clock {
  serve_until_stopped(
    pool,
    thread,
    partial_sum,
    _ => "it failed, and threads.serve_with_reasons would say why",
  )
}

// Like `serve`, but a fault's reason has the text of the failure. Only a failure that's Shown has a
// text, and `serve` can't ask for that without refusing programs whose failures aren't.
pub fn serve_with_reasons<Input: Owned, E: Shown>(
  pool: port Pool<Input>,
  thread: Int,
  partial_sum: concurrent fn(Input, Piece, edit [Int]) fails E,
) fails BadPartialSum | E uses tasks, Clock {
  serve_until_stopped(pool, thread, partial_sum, failure => "{failure}")
}

fn serve_until_stopped<Input: Owned, E>(
  pool: port Pool<Input>,
  thread: Int,
  partial_sum: concurrent fn(Input, Piece, edit [Int]) fails E,
  describe: pure fn(E) -> Text,
) fails BadPartialSum | E {
  // The first thread runs the body, which a slow worker there would hold up.
  if thread == 0 { return }

  // Stopping cancels any wait in `partial_sum`, so that a stuck worker doesn't hold up the run's
  // end.
  tasks.cancel_when(
    () => work(pool, thread - 1, partial_sum, describe),
    () => {
      _ = pool.setup().stopping.wait_until(forever, () => pool.is_stopped())
    },
  ) catch failure {
    // After the stop every total is in, and a failure may be only the cancel's doing.
    if not pool.is_stopped() { fail failure }
  }
}

// Runs one round, and returns as soon as enough workers have replied, or fails as soon as it's
// lost. Calls from several tasks take turns. For a time limit, call it inside `tasks.limit_waits`.
pub fn sum<Input: Owned>(pool: port Pool<Input>, take input: Input) -> Total fails NoTotal
    uses tasks, Clock {
  sum_in_turn(pool, input, none)
}

// Like `sum`, but the total is the sum of each partition's partial sum times its weight. Bad
// weights are refused at once, without waiting for a turn.
pub fn weighted_sum<Input: Owned>(
  pool: port Pool<Input>,
  take input: Input,
  weights: [Int],
) -> Total fails BadWeights | NoTotal uses tasks, Clock {
  pool.check_weights(weights)
  sum_in_turn(pool, input, weights)
}

fn sum_in_turn<Input: Owned>(pool: port Pool<Input>, take input: Input, weights: [Int]?) -> Total
    fails NoTotal {
  shared_input = Frozen.of(input)
  setup = pool.setup()
  quorum = semaphore.with_permit_from(
    request => pool.handle_turn(request),
    () => run_round(pool, setup, shared_input, weights),
  ) catch failure {
    if failure is NoTotal.lost(why) { fail :lost(why) }

    // A run that fails cancels its body, so only the pool can say which this was.
    fail if pool.is_in_run(setup.run_number) { NoTotal.interrupted } else { NoTotal.not_running }
  }

  (number, missing, faults) = (quorum.round.id.number, quorum.missing(), copy quorum.faults)
  values = quorum.into_total(workers => {
    if setup.has_long_vectors { pool.mark_dropped(number, workers) }
  })

  Total { values, missing, faults }
}

fn run_round<Input: Owned>(
  pool: port Pool<Input>,
  setup: Setup,
  input: Frozen<Input>,
  weights: [Int]?,
) -> Quorum fails NoTotal {
  id = pool.begin(setup.run_number, input, weights)
  setup.job_posted.wake_all()
  stay_awake(pool)
  :ok(quorum) = setup.round_ended.wait_for_item(() => pool.collect(id)) else {
    pool.give_up(id)
    fail NoTotal.interrupted
  }

  quorum
}

// Looking takes the lock that the workers need, so reading the clock passes the time between looks.
// The reads are counted, since a simulated clock stands still.
fn stay_awake<Input: Owned>(pool: port Pool<Input>) {
  for _ in 0..max_looks {
    if not pool.is_in_brisk_round() { return }
    for _ in 0..clock_reads_per_look { _ = Clock.monotonic() }
  }
}

fn work<Input: Owned, E>(
  pool: port Pool<Input>,
  worker: Int,
  partial_sum: concurrent fn(Input, Piece, edit [Int]) fails E,
  describe: pure fn(E) -> Text,
) fails BadPartialSum | E {
  setup = pool.setup()
  var encoder = Encoder.new(worker), last_number = 0
  while setup.job_posted.wait_for_item(() => pool.job_after(last_number)) is :ok(job) {
    last_number = job.round.id.number

    // This is how long an earlier round, or a wait for a core, kept the worker from this one.
    backlog = Clock.monotonic() - job.start
    outcome = make_reply(pool, setup, job, backlog, edit encoder, partial_sum, describe)
    match take outcome {
      :replied(reply) => hand_in(pool, setup, reply, backlog)
      :faulted(fault) => announce(setup, pool.report_fault(job.round.id, fault))
      :abandoned(done) => if job.round.plan.has_choice_of_overlap() {
        pool.record_progress(job.round.id, worker, done, backlog)
      }
      :canceled => return
    }

    // A reply's memory can be used again once it's dropped. Clearing it now, while the caller
    // decodes and uses the total, takes time that this worker would have spent idle.
    if setup.has_long_vectors and not tasks.is_canceled() { encoder.prepare(job.round) }
  }
}

fn make_reply<Input: Owned, E>(
  pool: port Pool<Input>,
  setup: Setup,
  job: Job<Input>,
  backlog: Duration,
  edit encoder: Encoder,
  partial_sum: concurrent fn(Input, Piece, edit [Int]) fails E,
  describe: pure fn(E) -> Text,
) -> Outcome fails BadPartialSum | E {
  proved require encoder.is_idle()
  claim if succeeds and result is not :canceled {
    encoder.is_idle() and encoder.worker == old encoder.worker
  }

  claim if succeeds and result is :replied(reply) {
    reply.round == job.round.id and reply.worker == old encoder.worker
  }

  // With `survive_faults`, no failure or broken bound can end the run. Without it, there's no
  // fault.
  claim if job.round.plan.config.survive_faults { succeeds }
  claim if succeeds and result is :faulted(fault) {
    job.round.plan.config.survive_faults and fault.worker == old encoder.worker
  }

  // The reply is made from what the caller's function gave for each partition, on this job's input.
  claim before compute<Input>(given, piece, _, _) {
    identical(given, job) and piece.worker == old encoder.worker
  } except [partial_sum]

  claim if succeeds and result is :replied(reply) {
    every step, share in reply.shares {
      any compute(_, piece, _, _) returned sum {
        piece.partition == share.partition and sum == reply.inputs[step]
      }
    }
  } except [partial_sum]

  claim compute.calls.size <= job.round.plan.config.work_budget except [partial_sum]

  survives = job.round.plan.config.survive_faults
  encoder.begin(job.round)
  spec shares = encoder.shares
  for left in reverse 0..encoder.partitions_left() {
    // Each partial sum starts from zeros, with the earlier ones already in the reply.
    invariant encoder.is_making(job.round)
      and encoder.has_inputs(job.round)
      and is_zeros(encoder.buffer())
    invariant compute.calls.size + left == job.round.overlap + 1
    invariant every step, input in encoder.inputs {
      any compute(_, piece, _, _) returned sum {
        piece.partition == shares[step].partition and sum == input
      }
    }

    piece = Piece { partition: encoder.next_partition(), worker: encoder.worker }
    _ = compute(job, piece, edit encoder.buffer(), partial_sum) catch failure {
      if not survives { fail failure }
      if tasks.is_canceled() { return :canceled }
      _ = encoder.abandon()
      reason = describe(failure)
      return :faulted(Fault {
        worker: piece.worker,
        partition: piece.partition,
        reason: :failed(reason),
      })
    }

    // A function that's canceled may return with only part of its sum.
    if tasks.is_canceled() { return :canceled }

    // Once the round is over, the rest of its partitions would only make this worker late again.
    // But a short reply that's all but done costs less to finish than to ask about.
    is_worth_asking = setup.has_long_vectors or left > 0
    goes_on = if left > 0 and job.round.plan.has_choice_of_overlap() {
      pool.go_on_with(job.round.id, piece.worker, job.round.overlap + 1 - left, backlog)
    } else {
      not is_worth_asking or pool.is_working_on(job.round.id)
    }

    if not goes_on {
      // A worker that's both late and wrong mustn't pass for one that's well.
      if survives and encoder.untested_broken_bound() is some(bad) {
        _ = encoder.abandon()
        return :faulted(bad.as_fault(piece.worker))
      }

      return :abandoned(encoder.abandon())
    }

    encoder.accept() catch bad {
      if survives {
        _ = encoder.abandon()
        return :faulted(bad.as_fault(piece.worker))
      }

      // What a straggler computes for a round that's over is of no account.
      if pool.is_working_on(job.round.id) { fail bad }
      return :abandoned(encoder.abandon())
    }
  }

  :replied(encoder.finish())
}

// This is the only call of the caller's function. Nothing of an earlier sum is left in its buffer.
fn compute<Input: Owned, E>(
  job: Job<Input>,
  piece: Piece,
  edit sum: [Int],
  partial_sum: concurrent fn(Input, Piece, edit [Int]) fails E,
) -> ProofOnly<List<Int>> fails E {
  proved require sum.size == job.round.vector_size(), is_zeros(sum)
  claim if succeeds { result == sum }

  partial_sum(job.input.value, piece, edit sum)
  proof_only(sum)
}

// Delivers a reply, and waits until there may be something more to do.
fn hand_in<Input: Owned>(
  pool: port Pool<Input>,
  setup: Setup,
  take reply: Reply,
  backlog: Duration,
) {
  (number, worker) = (reply.round.number, reply.worker)
  delivery = pool.deliver(reply, backlog)
  if delivery is :dropped { return }
  announce(setup, delivery)

  if setup.has_long_vectors {
    _ = setup.job_posted.wait_until(forever, () => pool.is_past(number, worker))
  } else {
    // The reply was in time, which shows that there's no newer job without asking again.
    _ = setup.job_posted.wait()
  }
}

// Wakes the caller if its round has ended.
fn announce(setup: Setup, delivery: Delivery) {
  :ended_round(is_brisk) = delivery else return
  setup.round_ended.wake_all()

  // By the time that the others wake, the next job will probably be there.
  if is_brisk { setup.job_posted.wake_all() }
}

internal fn Pool.setup(self) -> Setup { @setup }

// Returns the number of workers.
internal fn Pool.start(edit self) -> Size {
  @setup.run_number += 1
  @state = :idle
  @coordinator.workers()
}

internal fn Pool.stop(edit self) uses tasks {
  @state = :stopped
  @setup.stopping.wake_all()
  @setup.round_ended.wake_all()
}

internal fn Pool.is_stopped(self) -> Bool { @state is :stopped }

internal fn Pool.is_in_run(self, run_number: Int) -> Bool {
  @state is not :stopped and @setup.run_number == run_number
}

internal fn Pool.handle_turn(edit self, request: semaphore.Request) -> semaphore.Response
    uses tasks {
  @turns.handle(request)
}

internal fn Pool.check_weights(self, weights: [Int]) fails BadWeights {
  @coordinator.plan.check_weights(weights)
}

// It's the caller's turn, so a round that's still here was left by one that was stopped.
internal fn Pool.begin(
  edit self,
  run_number: Int,
  take input: Frozen<Input>,
  weights: [Int]? = none,
) -> RoundId fails NoTotal uses Clock {
  claim succeeds == (old @state is not :stopped and old @setup.run_number == run_number)
  claim if succeeds {
    @state is :working(job)
      and job.round.id == result
      and identical(job.input, old input)
      and match weights {
        some(asked) => job.round.weights is some(given) and given == asked
        none => job.round.weights is none
      }
  } else {
    identical(@state, old @state)
  }

  if not @is_in_run(run_number) { fail :not_running }

  now = Clock.monotonic()
  @is_brisk = @last_start is some(start) and now - start < brisk_round
  @last_start = now
  round = match weights {
    some(given) => @coordinator.begin_weighted_round(now, given) catch _ {
      panic("weighted_sum has checked the weights")
    }
    none => @coordinator.begin_round(now)
  }

  id = round.id
  @state = :working(Job { round, input, start: now })
  id
}

internal fn Pool.is_in_brisk_round(self) -> Bool { @is_brisk and @state is :working(_) }

internal fn Pool.job_after(self, number: Int) -> Job<Input>? {
  if @state is :working(job) and job.round.id.number > number { job } else { none }
}

internal fn Pool.is_working_on(self, id: RoundId) -> Bool {
  @state is :working(job) and job.round.id == id
}

// Returns whether a worker that has done some of a round's partitions should go on with the rest,
// and if so records its progress.
internal fn Pool.go_on_with(
  edit self,
  id: RoundId,
  worker: Int,
  done: Int,
  backlog: Duration,
) -> Bool uses Clock {
  if not @is_working_on(id) { return false }
  @record_progress(id, worker, done, backlog)
  true
}

internal fn Pool.deliver(edit self, take reply: Reply, backlog: Duration) -> Delivery uses Clock {
  // A reply either changes nothing that a caller sees, or ends the job that it was made for.
  claim if result is :ended_round(_) {
    old @state is :working(job)
      and job.round.id == old reply.round
      and ((@state is :complete(quorum) and identical(quorum.round, job.round))
        or (@state is :lost(lost, _) and lost == job.round.id))
  } else {
    identical(@state, old @state)
  }

  receipt = @coordinator.receive(reply, Clock.monotonic(), backlog)
  @state.follow(receipt, @is_brisk)
}

internal fn Pool.report_fault(edit self, id: RoundId, take fault: Fault) -> Delivery uses Clock {
  // A fault either changes nothing that a caller sees, or loses the job that it came in.
  claim if result is :ended_round(_) {
    old @state is :working(job) and job.round.id == id and @state is :lost(lost, _) and lost == id
  } else {
    identical(@state, old @state)
  }

  receipt = @coordinator.report_fault(id, fault, Clock.monotonic())
  @state.follow(receipt, @is_brisk)
}

// Ends the job if the coordinator has ended its round. If that was given up, nobody is waiting.
fn State.follow(edit self, take receipt: Receipt, is_brisk: Bool) -> Delivery {
  match take receipt {
    :kept => return :kept
    :complete(quorum) => {
      if self is not :working(_) { return :dropped }
      self = :complete(quorum)
    }
    :lost(why) => {
      :working(job) = self else return :dropped
      self = :lost(job.round.id, why)
    }
    :late | :duplicate => return :dropped
  }

  :ended_round(is_brisk)
}

internal fn Pool.mark_dropped(edit self, number: Int, workers: [Int]) uses tasks {
  for worker in workers { @dropped[worker] = max(@dropped[worker], number) }
  @setup.job_posted.wake_all()
}

// Whether a worker's reply to this round has been dropped, or there's a newer round to work on.
internal fn Pool.is_past(self, number: Int, worker: Int) -> Bool {
  @dropped[worker] >= number or (@state is :working(job) and job.round.id.number > number)
}

internal fn Pool.record_progress(edit self, id: RoundId, worker: Int, done: Int, backlog: Duration)
    uses Clock {
  @coordinator.record_progress(id, worker, done, Clock.monotonic(), backlog)
}

// Whether the pool still has this round, which it doesn't once the round's run has stopped.
fn Pool.is_turn_of(self, id: RoundId) -> Bool {
  match @state {
    :working(job) => job.round.id == id
    :complete(quorum) => quorum.round.id == id
    :lost(lost, _) => lost == id
    :stopped | :idle => false
  }
}

internal fn Pool.collect(edit self, id: RoundId) -> Quorum? fails NoTotal {
  claim if succeeds and result is some(quorum) {
    quorum.round.id == id
  } else if fails :lost(why) {
    old @state is :lost(lost, cause) and lost == id and cause == why
  } else {
    identical(@state, old @state)
  }

  if not @is_turn_of(id) { fail :not_running }
  if @state is :working(_) { return none }

  match take replace(edit @state, :idle) {
    :complete(quorum) => quorum
    :lost(_, why) => fail :lost(why)
    else => panic("the round has ended")
  }
}

internal fn Pool.give_up(edit self, id: RoundId) uses Clock {
  claim identical(@state, old @state)
    or (old @state is :working(job) and job.round.id == id)
    or (old @state is :complete(quorum) and quorum.round.id == id)
    or (old @state is :lost(lost, _) and lost == id)

  if not @is_turn_of(id) { return }

  @state = :idle
  @coordinator.give_up(id, Clock.monotonic())
}
