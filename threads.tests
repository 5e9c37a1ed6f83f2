import sim
import ./pools { Workers, careful_config, on_pool, pool_of, usual_config }

data Broken {}

// These leave room for `add_digits`.
const roomy_bounds = List.filled(4, 100_000)

fn roomy_config(work_budget: Int) -> Config {
  Config { partition_bounds: roomy_bounds, vector_size: 2, work_budget }
}

// Each test runs twice, once with its short vectors handled as long ones are.
fn pool_of_each_kind(take config: Config) -> Pool<Int> {
  var pool = pool_of(config)
  pool.setup.has_long_vectors = each(false, true)
  pool
}

fn four_workers(work_budget: Int) -> Pool<Int> { pool_of_each_kind(roomy_config(work_budget)) }

// Unlike `pools.add_up`, this gives each input a total of its own, which is `input * 1111`, so that
// a reply that strays into another round shows. And it fails if it's canceled.
fn add_digits(input: Int, piece: Piece, edit out: [Int], delay: Duration) {
  if tasks.sleep(delay) is not :woke { fail Broken {} }
  out[0] += input * 10.pow(piece.partition)
  out[1] -= 1
}

test "rounds go on, and the run ends, while a worker is stuck" with Workers = four_workers(2) {
  start = Clock.monotonic()
  totals = on_pool(
    (input, piece, edit out) => add_digits(
      input,
      piece,
      edit out,
      if piece.worker == 2 { 1h } else { 10ms },
    ),
    () => List.filled_by(5, input => sum(Workers, input)),
  )

  expect totals == List.filled_by(5, input => Total { values: [input * 1111, -4], missing: [2] })
  expect Clock.monotonic() - start < 1s
}

test "callers who sum at once each get their own total, in any order of threads"
    with Workers = four_workers(3) {
  totals = simulate(
    () => on_pool(
      (input, piece, edit out) => add_digits(input, piece, edit out, sim.one_of([0ms, 1ms, 50ms])),
      () => tasks.map_index(3, caller => [
        sum(Workers, caller).values,
        sum(Workers, caller + 5).values,
      ]),
    )
  )

  for caller, pair in totals {
    expect pair[0] == [caller * 1111, -4] and pair[1] == [(caller + 5) * 1111, -4]
  }
}

test "brisk rounds each get their own total, in any order of threads"
    with Workers = four_workers(3) {
  totals = simulate(
    () => on_pool(
      (input, piece, edit out) => { out[0] += input * 10.pow(piece.partition) },
      () => tasks.map_index(2, caller => List.filled_by(3, at => sum(Workers, 3 * caller + at))),
    )
  )

  for input, total in totals.flatten() { expect total.values == [input * 1111, 0] }
}

test "a round that times out leaves nothing to the next" with Workers = four_workers(2) {
  total = simulate(
    () => on_pool(
      (input, piece, edit out) => add_digits(input, piece, edit out, 5ms),
      () => {
        _ = tasks.limit_waits(
          1ms * Sim.below(15),
          () => sum(Workers, 1).values,
        ) catch :interrupted {
          []
        }

        sum(Workers, 2)
      },
    )
  )

  expect total.values == [2222, -4]
}

test "a retry does without the worker that stalled the round" with Workers = four_workers(2) {
  total = on_pool(
    (input, piece, edit out) => add_digits(
      input,
      piece,
      edit out,
      if input == 9 and piece.worker == 1 { 1h } else { 1s },
    ),
    () => {
      for _ in 0..3 { _ = sum(Workers, 1) }
      expect sum(Workers, 1).missing == []
      expect tasks.limit_waits(5s, () => sum(Workers, 9)) fails :interrupted
      sum(Workers, 9)
    },
  )

  expect total == Total { values: [9999, -4], missing: [1] }
}

fn sum_once(input: Int) -> Total {
  on_pool(
    (given, piece, edit out) => {
      if given < 0 { fail Broken {} }
      add_digits(given, piece, edit out, 1ms)
    },
    () => sum(Workers, input),
  )
}

test "a worker's failure ends the run, and the pool can be run again"
    with Workers = four_workers(2) {
  expect sum_once(101) fails :out_of_bounds(3, 0, 101_000)
  expect sum_once(-1) fails Broken {}
  expect sum(Workers, 1) fails :not_running
  expect sum_once(100).values == [111_100, -4]
}

test "a pool can't have more workers than there are threads" {
  config = Config { partition_bounds: List.filled(256, 1), vector_size: 1, work_budget: 1 }
  expect Pool<Int>.new(config) fails TooManyWorkers {}
}

// Worker 0's failure cancels the others, and worker 3 keeps the run from ending at once.
fn give_up_quietly(piece: Piece) {
  match piece.worker {
    0 => {
      _ = tasks.sleep(100ms)
      fail Broken {}
    }
    3 => _ = tasks.uncanceled(2s, () => tasks.sleep(1s))
    else => _ = tasks.sleep(1h)
  }
}

test "a partial sum that a cancel cut short never enters a total" with Workers = four_workers(4) {
  expect on_pool(
    (_, piece, edit _out) => give_up_quietly(piece),
    () => { expect sum(Workers, 1) fails :not_running },
  ) fails Broken {}
}

test "a straggler's broken bound is ignored if its round is over" with Workers = four_workers(2) {
  slow_partition = each(2, 3)
  totals = on_pool(
    (input, piece, edit out) => {
      is_straggling = input == 1 and piece == Piece { partition: slow_partition, worker: 2 }
      add_digits(input, piece, edit out, if is_straggling { 1s } else { 10ms })
      if is_straggling { out[0] = Int.max_value() }
    },
    () => {
      first = sum(Workers, 1)
      _ = tasks.sleep(2s)
      [first.values, sum(Workers, 2).values]
    },
  )

  expect totals == [[1111, -4], [2222, -4]]
}

test "workers report their progress only if there's a choice of overlap" {
  min_overlap = each(1, 2)
  with Workers = pool_of(Config { ..roomy_config(3), min_overlap }) {
    on_pool(
      (input, piece, edit out) => add_digits(input, piece, edit out, 10ms + 25ms * piece.worker),
      () => {
        expect sum(Workers, 1).values == [1111, -4]
        _ = tasks.sleep(1s)
      },
    )

    expect Workers.record_if_working_on.calls.is_empty() == (min_overlap == 2)
    expect Workers.record_progress.calls.is_empty() == (min_overlap == 2)
  }
}

test "rounds are brisk only while they come quickly" with Workers = four_workers(2) {
  sim.set_max_delay(0ms)
  on_pool(
    (_, _, edit _out) => {},
    () => {
      for pause in [0ms, 0ms, 1ms] {
        if pause > 0ms { _ = tasks.sleep(pause) }
        _ = sum(Workers, 0)
      }
    },
  )

  endings = Workers.deliver.calls.filter_map(call => {
    if call.result is :ended_round(is_brisk) { is_brisk } else { none }
  })

  expect endings == [false, true, false]
}

test "a worker makes one spare vector, and then one vector for each reply" {
  // It's long enough that all the other allocations add up to less than one vector.
  vector_size = 1 << 15
  (overlap, rounds, is_careful) = (each(0, 1, 3), 2, each(false, true))
  config = Config {
    partition_bounds: List.filled(4, each(100_000, gradsum.max_total / 4)),
    vector_size,
    work_budget: overlap + 1,
    min_overlap: overlap,
    survive_faults: is_careful,
    compare_holders: is_careful,
  }

  with Workers = pool_of(config) {
    bytes = sim.bytes_allocated(
      () => on_pool(
        (input, piece, edit out) => add_digits(input, piece, edit out, 1s),
        () => {
          for _ in 0..rounds { expect sum(Workers, 1).values[0] == 1111 }
        },
      )
    )

    expect bytes / (8 * vector_size) == 4 * (rounds + min(overlap, 1))
  }
}

test "sums that outlast their run don't get a total of the next, in their turn or waiting for it"
    with Workers = four_workers(2) {
  callers = each(1, 6)
  (inside, outside) = simulate(
    () => tasks.all(
      () => {
        on_pool(
          (input, piece, edit out) => add_digits(input, piece, edit out, 1h),
          () => { _ = tasks.sleep(1m) },
        )
        on_pool(
          (input, piece, edit out) => { out[0] += input * 10.pow(piece.partition) },
          () => sum(Workers, 2).values,
        )
      },
      () => {
        _ = tasks.sleep(30s)
        tasks.map_index(callers, _ => sum(Workers, 1) fails :not_running)
      },
    )
  )

  expect inside == [2222, 0] and outside == List.filled(callers, true)
}

test "a round that's left from an earlier run can't take or give up the next run's round" {
  var pool = four_workers(4)
  _ = pool.start()
  earlier = pool.begin(1, Frozen.of(1))
  pool.stop()
  _ = pool.start()
  expect pool.collect(earlier) fails :not_running

  current = pool.begin(2, Frozen.of(2))
  job = pool.job_after(0) else panic("a round has begun")
  pool.give_up(earlier)
  expect pool.deliver(job.round.encode(0, List.filled(4, [1, 2][..])), 0s) is :ended_round(_)
  expect pool.collect(earlier) fails :not_running
  pool.give_up(earlier)
  expect pool.collect(current)?.total() == [4, 8]
}

test "a caller who sums in a loop doesn't keep another from its turn"
    with Workers = four_workers(2) {
  (loop_ended, other_ended) = on_pool(
    (input, piece, edit out) => add_digits(input, piece, edit out, 1s),
    () => tasks.all(
      () => {
        for _ in 0..10 { _ = sum(Workers, 1) }
        Clock.monotonic()
      },
      () => {
        _ = tasks.sleep(500ms)
        expect sum(Workers, 2).values == [2222, -4]
        Clock.monotonic()
      },
    ),
  )

  expect other_ended < loop_ended
}

// The sum is stopped without warning, as it would be by a limit on its memory or time.
fn sum_until_stopped(delay: Duration) {
  tasks.isolated(() => {
    _ = tasks.all(
      () => sum(Workers, 1),
      () => {
        if tasks.sleep(delay) is :woke { panic("the test stops this caller") }
      },
    )
  }) catch tasks.StopReport(_) {}
}

test "a caller who's stopped in its round leaves the pool to the others"
    with Workers = four_workers(2) {
  sim.allow_panics(1)
  total = on_pool(
    (input, piece, edit out) => add_digits(input, piece, edit out, 1s),
    () => {
      sum_until_stopped(500ms)
      tasks.limit_waits(1m, () => sum(Workers, 2))
    },
  )

  expect total.values == [2222, -4]
}

type Pause = Int where 0 <= it <= 40
type Visit = waits | times_out(Pause) | is_stopped(Pause) | rests(Pause)

// Returns when each sum that waited for its total was called, and when it returned.
fn make_visits(caller: Int, visits: [Visit]) -> List<(MonotonicTime, MonotonicTime)> {
  var times = List<(MonotonicTime, MonotonicTime)>()
  for visit in visits {
    match visit {
      :waits => {
        asked = Clock.monotonic()
        expect sum(Workers, caller).values == [caller * 1111, -4]
        times.push((asked, Clock.monotonic()))
      }
      :times_out(ms) => {
        _ = tasks.limit_waits(1ms * ms, () => sum(Workers, 9)) catch :interrupted { continue }
      }
      :is_stopped(ms) => sum_until_stopped(1ms * ms)
      :rests(ms) => _ = tasks.sleep(1ms * ms)
    }
  }

  times
}

test "callers who wait get their totals in the order they asked, however the others' sums end" (
  callers: [[Visit; 4]; 3],
) with Workers = four_workers(2) {
  sim.set_max_delay(0ms)
  sim.allow_panics(12)
  times = on_pool(
    (input, piece, edit out) => add_digits(input, piece, edit out, 10ms),
    () => tasks.map_index(callers.size, caller => make_visits(caller, callers[caller])).flatten(),
  )

  for (asked, answered) in times {
    expect times.all(other => other.0 <= asked or other.1 > answered)
  }
}

test "a body that tries again after each timeout ends when a bound is broken"
    with Workers = four_workers(2) {
  expect on_pool(
    (input, piece, edit out) => add_digits(input, piece, edit out, 1ms),
    () => {
      for _ in 0..100 {
        _ = tasks.limit_waits(5s, () => sum(Workers, 101)) catch :interrupted { continue }
      }

      panic("a run that has failed isn't worth another try")
    },
  ) fails :out_of_bounds(3, 0, 101_000)
}

type Ending = body_returns | body_fails | worker_fails | bound_breaks

// Tries again after each timeout, as README.md suggests, and returns whether it was told that the
// run is over. The run gives no totals, so anything else is wrong.
fn is_told_of_end(limit: Duration) -> Bool {
  for _ in 0..100 {
    _ = tasks.limit_waits(limit, () => sum(Workers, 1)) catch no_total {
      if no_total is :not_running { return true }
      continue
    }

    return false
  }

  false
}

// The run ends after 10 s. Where a worker ends it, the body is still summing.
fn run_to_end(ending: Ending, limit: Duration) {
  end = Clock.monotonic() + 10s
  on_pool(
    (_, piece, edit out) => {
      is_culprit = piece.worker == 0 and ending is :worker_fails | :bound_breaks
      _ = tasks.sleep(if is_culprit { end - Clock.monotonic() } else { 1h })
      if ending is :worker_fails { fail Broken {} }
      out[0] = Int.max_value()
    },
    () => match ending {
      :body_returns => _ = tasks.sleep(10s)
      :body_fails => if tasks.sleep(10s) is :woke { fail Broken {} }
      :worker_fails | :bound_breaks => { expect is_told_of_end(limit) }
    },
  )
}

test "however a run ends, every sum that's left is told so, and the run gives the first failure"
    with Workers = four_workers(1) {
  (ending, limit, callers) = (each(Ending.all), each(3s, 1h), each(0, 3))
  (_, told) = simulate(
    () => tasks.all(
      () => {
        match ending {
          :body_returns => run_to_end(ending, limit)
          :body_fails | :worker_fails => { expect run_to_end(ending, limit) fails Broken {} }
          :bound_breaks => {
            expect run_to_end(ending, limit) fails :out_of_bounds(0, 0, _)
          }
        }

        expect sum_once(2).values == [2222, -4]
      },
      () => {
        _ = tasks.sleep(5s)
        tasks.map_index(callers, _ => is_told_of_end(1h))
      },
    )
  )

  expect told == List.filled(callers, true)
}

test "rounds go on after each kind of loss, with short vectors or long ones"
    with Workers =
      pool_of_each_kind(Config { ..careful_config(), partition_bounds: roomy_bounds }) {
  simulate(
    () => on_pool(
      (input, piece, edit out) => {
        add_digits(input, piece, edit out, sim.one_of([0ms, 1ms, 50ms]))
        if input == 1 and piece.worker < 2 { fail Broken {} }
        if input == 2 { out[1] = piece.worker }
      },
      () => {
        expect sum(Workers, 1) fails :lost(:faults([_, _]))
        expect sum(Workers, 2) fails :lost(:dispute(_, [_, _]))
        expect sum(Workers, 3).values == [3333, -4]
      },
    )
  )
}

test "vectors of no items give an empty total"
    with Workers = pool_of(Config { ..usual_config(), vector_size: 0 }) {
  total = on_pool((_, _, edit _out) => {}, () => sum(Workers, 1))
  expect total.values == [] and total.missing.size == 1
}
