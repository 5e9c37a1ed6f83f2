// Runs each worker on a thread of its own. The threads last from round to round, so the next round
// begins while a straggler is still busy with the last.
//
//     locked port Workers = threads.Pool<Model>
//
//     fn fit() -> Model {
//       var model = Model {}
//       for _ in 0..100 { model.step(threads.sum(Workers, model).values) }
//       model
//     }
//
//     model = with Workers = threads.Pool<Model>.new(config) {
//       threads.run(
//         Workers,
//         count => cores.each(count, thread => threads.serve(Workers, thread, add_gradient)),
//         fit,
//       )
//     }
//
// This file is the caller's side. worker.stet is a worker's, and pool.stet is what they share.

pub module

part pool, worker

import semaphore
import tasks
import ./gradsum { BadConfig, BadPartialSum, Config, Coordinator, Quorum, Reply, Round, RoundId }
import ./gradsum { BadWeights, Fault, Loss, Receipt }
import ./round { Encoder, is_zeros }

// The caller looks this many times before it sleeps, about a microsecond apart.
const max_looks = 20
const clock_reads_per_look = 40

// A round's total, and the workers that it did without. There are as many of those as its overlap.
// The faults are those that came before the round ended, in worker order.
pub data Total { values: List<Int>, missing: List<Int>, faults: List<Fault> = [] }

pub type NoTotal =
  | interrupted  // The call timed out or was canceled, and its run goes on.
  | not_running  // Its run is over, or there was none, so it's no use trying again.
  | lost(Loss)   // Workers went wrong in its round, and its run goes on.

NoTotal is Shown {
  fn text(self) -> Text {
    match self {
      :interrupted => "the round was canceled or timed out before enough workers had replied"
      :not_running => "threads.sum was called outside threads.run, or outlasted it"
      :lost(why) => "{why}"
    }
  }
}

// Starts the workers, calls `body`, and returns its result once they have all stopped. Call it from
// main's own task, and only once at a time for each pool.
//
// Only a program or a fully trusted package may start threads. So that's left to `start_threads`,
// which should be `count => cores.each(count, thread => threads.serve(pool, thread, partial_sum))`.
pub fn run<Input: Owned, Answer, E>(
  pool: port Pool<Input>,
  start_threads: fn(Int) fails E,
  body: concurrent fn() -> Answer fails E,
) -> Answer fails E uses tasks {
  workers = pool.start()
  (_, answer) = tasks.all(
    () => start_threads(workers + 1) catch failure {
      // This failure cancels the body, whose sums mustn't take that for a timeout.
      pool.stop()
      fail failure
    },
    () => {
      finished = body()
      pool.stop()
      finished
    },
  ) catch failure {
    pool.stop()
    fail failure
  }

  answer
}

// Runs one round, and returns as soon as enough workers have replied, or fails as soon as it's
// lost. Calls from several tasks take turns. For a time limit, call it inside `tasks.limit_waits`.
pub fn sum<Input: Owned>(pool: port Pool<Input>, take input: Input) -> Total fails NoTotal
    uses tasks, Clock {
  sum_in_turn(pool, input, none)
}

// Like `sum`, but the total is the sum of each partition's partial sum times its weight. Bad
// weights are refused at once, without waiting for a turn.
pub fn weighted_sum<Input: Owned>(
  pool: port Pool<Input>,
  take input: Input,
  weights: [Int],
) -> Total fails BadWeights | NoTotal uses tasks, Clock {
  pool.check_weights(weights)
  sum_in_turn(pool, input, weights)
}

fn sum_in_turn<Input: Owned>(pool: port Pool<Input>, take input: Input, weights: [Int]?) -> Total
    fails NoTotal {
  shared_input = Frozen.of(input)
  setup = pool.setup()
  quorum = semaphore.with_permit_from(
    request => pool.handle_turn(request),
    () => run_round(pool, setup, shared_input, weights),
  ) catch failure {
    if failure is NoTotal.lost(why) { fail :lost(why) }

    // A run that fails cancels its body, so only the pool can say which this was.
    fail if pool.is_in_run(setup.run_number) { NoTotal.interrupted } else { NoTotal.not_running }
  }

  (number, missing, faults) = (quorum.round.id.number, quorum.missing(), copy quorum.faults)
  values = quorum.into_total(workers => {
    if setup.has_long_vectors { pool.mark_dropped(number, workers) }
  })

  Total { values, missing, faults }
}

fn run_round<Input: Owned>(
  pool: port Pool<Input>,
  setup: Setup,
  input: Frozen<Input>,
  weights: [Int]?,
) -> Quorum fails NoTotal {
  id = pool.begin(setup.run_number, input, weights)
  setup.job_posted.wake_all()
  stay_awake(pool)
  :ok(quorum) = setup.round_ended.wait_for_item(() => pool.collect(id)) else {
    pool.give_up(id)
    fail NoTotal.interrupted
  }

  quorum
}

// Looking takes the lock that the workers need, so reading the clock passes the time between looks.
// The reads are counted, since a simulated clock stands still.
fn stay_awake<Input: Owned>(pool: port Pool<Input>) {
  for _ in 0..max_looks {
    if not pool.is_in_brisk_round() { return }
    for _ in 0..clock_reads_per_look { _ = Clock.monotonic() }
  }
}
