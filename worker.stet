// A worker's side of a Pool: it waits for a job, adds up its partitions and hands in its reply.
part of threads

// One partition, and the worker that's adding it up. The answer mustn't depend on the worker.
pub data Piece { partition: Int, worker: Int }

// How a worker's part in a round ended.
type Outcome = replied(Reply) | faulted(Fault) | abandoned(partitions_done: Int) | canceled

// Why a worker stopped short of a reply.
type Stop =
  | failed(partition: Int, text: Text)
  | broke_bound(BadPartialSum)
  | round_is_over
  | canceled

// Does one thread's share of every round, until the run ends.
//
// `partial_sum(input, piece, sum)` adds up one partition into `sum`, which starts as zeros. It has
// to give the same answer on every thread. If it fails or breaks a bound, the whole run fails.
// With `survive_faults` that's only a fault, and `serve_with_reasons` gives the failure's text.
pub fn serve<Input: Owned, E>(
  pool: port Pool<Input>,
  thread: Int,
  partial_sum: concurrent fn(Input, Piece, edit [Int]) fails E,
) fails BadPartialSum | E uses tasks, Clock {
  serve_until_stopped(
    pool,
    thread,
    partial_sum,
    _ => "it failed, and threads.serve_with_reasons would say why",
  )
}

// Like `serve`, but a fault's reason has the text of the failure. Only a failure that's Shown has a
// text, and `serve` can't ask for that without refusing programs whose failures aren't.
pub fn serve_with_reasons<Input: Owned, E: Shown>(
  pool: port Pool<Input>,
  thread: Int,
  partial_sum: concurrent fn(Input, Piece, edit [Int]) fails E,
) fails BadPartialSum | E uses tasks, Clock {
  serve_until_stopped(pool, thread, partial_sum, failure => "{failure}")
}

fn serve_until_stopped<Input: Owned, E>(
  pool: port Pool<Input>,
  thread: Int,
  partial_sum: concurrent fn(Input, Piece, edit [Int]) fails E,
  describe: pure fn(E) -> Text,
) fails BadPartialSum | E {
  // The first thread runs the body, which a slow worker there would hold up.
  if thread == 0 { return }

  // Stopping cancels any wait in `partial_sum`, so that a stuck worker doesn't hold up the run's
  // end.
  tasks.cancel_when(
    () => work(pool, thread - 1, partial_sum, describe),
    () => {
      _ = pool.setup().stopping.wait_until(forever, () => pool.is_stopped())
    },
  ) catch failure {
    // After the stop every total is in, and a failure may be only the cancel's doing.
    if not pool.is_stopped() { fail failure }
  }
}

fn work<Input: Owned, E>(
  pool: port Pool<Input>,
  worker: Int,
  partial_sum: concurrent fn(Input, Piece, edit [Int]) fails E,
  describe: pure fn(E) -> Text,
) fails BadPartialSum | E {
  setup = pool.setup()
  var encoder = Encoder.new(worker), last_number = 0
  while setup.job_posted.wait_for_item(() => pool.job_after(last_number)) is :ok(job) {
    last_number = job.round.id.number

    // This is how long an earlier round, or a wait for a core, kept the worker from this one.
    backlog = Clock.monotonic() - job.start
    outcome = make_reply(pool, setup, job, backlog, edit encoder, partial_sum, describe)
    match take outcome {
      :replied(reply) => hand_in(pool, setup, reply, backlog)
      :faulted(fault) => announce(setup, pool.report_fault(job.round.id, fault))
      :abandoned(done) => if setup.progress_to_record(worker, done, backlog) is some(progress) {
        pool.record_progress(job.round.id, progress)
      }
      :canceled => return
    }

    // A reply's memory can be used again once it's dropped. Clearing it now, while the caller
    // decodes and uses the total, takes time that this worker would have spent idle.
    if setup.has_long_vectors and not tasks.is_canceled() { encoder.prepare(job.round) }
  }
}

fn make_reply<Input: Owned, E>(
  pool: port Pool<Input>,
  setup: Setup,
  job: Job<Input>,
  backlog: Duration,
  edit encoder: Encoder,
  partial_sum: concurrent fn(Input, Piece, edit [Int]) fails E,
  describe: pure fn(E) -> Text,
) -> Outcome fails BadPartialSum | E {
  proved require encoder.is_idle()
  claim if succeeds and result is not :canceled {
    encoder.is_idle() and encoder.worker == old encoder.worker
  }

  claim if succeeds and result is :replied(reply) {
    reply.round == job.round.id and reply.worker == old encoder.worker
  }

  // With `survive_faults`, no failure or broken bound can end the run. Without it, there's no
  // fault.
  claim if job.round.plan.config.survive_faults { succeeds }
  claim if succeeds and result is :faulted(fault) {
    job.round.plan.config.survive_faults and fault.worker == old encoder.worker
  }

  // The reply is made from what the caller's function gave for each partition, on this job's input.
  claim before compute<Input>(given, piece, _, _) {
    identical(given, job) and piece.worker == old encoder.worker
  } except [partial_sum]

  claim if succeeds and result is :replied(reply) {
    every step, share in reply.shares {
      any compute(_, piece, _, _) returned sum {
        piece.partition == share.partition and sum == reply.inputs[step]
      }
    }
  } except [partial_sum]

  claim compute.calls.size <= job.round.plan.config.work_budget except [partial_sum]

  encoder.begin(job.round)
  spec shares = encoder.shares
  for left in reverse 0..encoder.partitions_left() {
    // Each partial sum starts from zeros, with the earlier ones already in the reply.
    invariant encoder.is_making(job.round)
      and encoder.has_inputs(job.round)
      and is_zeros(encoder.buffer())
    invariant compute.calls.size + left == job.round.overlap + 1
    invariant every step, input in encoder.inputs {
      any compute(_, piece, _, _) returned sum {
        piece.partition == shares[step].partition and sum == input
      }
    }

    stop = add_partition(pool, setup, job, backlog, edit encoder, partial_sum, describe)
    if stop is some(why) { return drop_reply(pool, job.round, edit encoder, why) }
  }

  :replied(encoder.finish())
}

// Computes the next partial sum and takes it into the reply, or says why the worker has to stop.
fn add_partition<Input: Owned, E>(
  pool: port Pool<Input>,
  setup: Setup,
  job: Job<Input>,
  backlog: Duration,
  edit encoder: Encoder,
  partial_sum: concurrent fn(Input, Piece, edit [Int]) fails E,
  describe: pure fn(E) -> Text,
) -> Stop? fails E {
  proved require encoder.is_making(job.round), encoder.has_inputs(job.round)
  proved require is_zeros(encoder.buffer()), encoder.partitions_left() > 0

  survives = job.round.plan.config.survive_faults
  piece = Piece { partition: encoder.next_partition(), worker: encoder.worker }
  _ = compute(job, piece, edit encoder.buffer(), partial_sum) catch failure {
    if not survives { fail failure }
    if tasks.is_canceled() { return :canceled }
    return :failed(piece.partition, describe(failure))
  }

  // A function that's canceled may return with only part of its sum.
  if tasks.is_canceled() { return :canceled }

  // Once the round is over, the rest of its partitions would only make this worker late again.
  if not check_in(pool, setup, job.round, encoder, backlog) {
    // A worker that's both late and wrong mustn't pass for one that's well.
    if survives and encoder.untested_broken_bound() is some(bad) { return :broke_bound(bad) }
    return :round_is_over
  }

  encoder.accept() catch bad { return :broke_bound(bad) }
  none
}

// Tells the pool of the partition that's in the encoder's buffer, where that's of any use, and
// returns whether the worker should go on with the round.
fn check_in<Input: Owned>(
  pool: port Pool<Input>,
  setup: Setup,
  round: Round,
  encoder: Encoder,
  backlog: Duration,
) -> Bool {
  left = encoder.partitions_left() - 1

  // The reply will time the last partition. If it's short, it costs less to finish than to ask.
  if left == 0 {
    return not setup.has_long_vectors or pool.is_working_on(round.id)
  }

  match setup.progress_to_record(encoder.worker, round.overlap + 1 - left, backlog) {
    some(progress) => pool.record_if_working_on(round.id, progress)
    none => pool.is_working_on(round.id)
  }
}

// Recording takes the pool's lock, so there's nothing to record if the coordinator would ignore it.
fn Setup.progress_to_record(
  self,
  worker: Int,
  partitions_done: Int,
  backlog: Duration,
) -> Progress? {
  if @tracks_delays { Progress { worker, partitions_done, backlog } } else { none }
}

// Ends a worker's part in a round without a reply, and readies its encoder for the next.
fn drop_reply<Input: Owned>(
  pool: port Pool<Input>,
  round: Round,
  edit encoder: Encoder,
  take why: Stop,
) -> Outcome fails BadPartialSum {
  proved require encoder.is_making(round)

  worker = encoder.worker
  fault: Fault? = match take why {
    :canceled => return :canceled
    :failed(partition, text) => Fault { worker, partition, reason: :failed(text) }
    :broke_bound(bad) if round.plan.config.survive_faults => bad.as_fault(worker)
    :broke_bound(bad) if pool.is_working_on(round.id) => fail bad

    // What a straggler computes for a round that's over is of no account.
    :broke_bound(_) | :round_is_over => none
  }

  partitions_done = encoder.abandon()
  if take fault is some(found) { :faulted(found) } else { :abandoned(partitions_done) }
}

// This is the only call of the caller's function. Nothing of an earlier sum is left in its buffer.
fn compute<Input: Owned, E>(
  job: Job<Input>,
  piece: Piece,
  edit sum: [Int],
  partial_sum: concurrent fn(Input, Piece, edit [Int]) fails E,
) -> ProofOnly<List<Int>> fails E {
  proved require sum.size == job.round.vector_size(), is_zeros(sum)
  claim if succeeds { result == sum }

  partial_sum(job.input.value, piece, edit sum)
  proof_only(sum)
}

// Delivers a reply, and waits until there may be something more to do.
fn hand_in<Input: Owned>(
  pool: port Pool<Input>,
  setup: Setup,
  take reply: Reply,
  backlog: Duration,
) {
  (number, worker) = (reply.round.number, reply.worker)
  delivery = pool.deliver(reply, backlog)
  if delivery is :dropped { return }
  announce(setup, delivery)

  if setup.has_long_vectors {
    _ = setup.job_posted.wait_until(forever, () => pool.is_past(number, worker))
  } else {
    // The reply was in time, which shows that there's no newer job without asking again.
    _ = setup.job_posted.wait()
  }
}

// Wakes the caller if its round has ended.
fn announce(setup: Setup, delivery: Delivery) {
  :ended_round(is_brisk) = delivery else return
  setup.round_ended.wake_all()

  // By the time that the others wake, the next job will probably be there.
  if is_brisk { setup.job_posted.wake_all() }
}
