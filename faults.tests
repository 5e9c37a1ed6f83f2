// Plays runs in which workers go wrong, on a simulated clock.
import cores
import sim
import tasks
import ./gradsum { Config, Fault }
import ./threads { Piece, Total }

// A round's input is the number of its call.
locked port Workers = threads.Pool<Int>

type DiskError {}

DiskError is Shown {
  fn text(self) -> Text { "disk error" }
}

fn usual_config() -> Config {
  Config {
    partition_bounds: List.filled(4, 1000),
    vector_size: 2,
    work_budget: 2,
    min_overlap: 1,
    survive_faults: true,
    compare_holders: true,
  }
}

fn pool_of(take config: Config) -> threads.Pool<Int> { threads.Pool<Int>.new(config) }

fn on_pool<Answer, E: Shown + Copy>(
  partial_sum: concurrent fn(Int, Piece, edit [Int]) fails E,
  body: concurrent fn() -> Answer fails E,
) -> Answer {
  threads.run(
    Workers,
    count => cores.each(count, thread => threads.serve_with_reasons(Workers, thread, partial_sum)),
    body,
  )
}

// It adds to the buffer, so anything that a fault left there would show in a total.
fn add_up(piece: Piece, edit sum: [Int]) {
  _ = tasks.sleep(10ms)
  sum[0] += 10 * (piece.partition + 1)
  sum[1] -= 1
}

fn disk_error(worker: Int, partition: Int) -> Fault {
  Fault { worker, partition, reason: :failed("disk error") }
}

fn total_without(missing: [Int], faults: [Fault] = []) -> Total {
  Total { values: [100, -4], missing, faults }
}

fn sum_with_failed_read() -> Total {
  on_pool(
    (_, piece, edit sum) => {
      if piece == Piece { partition: 2, worker: 2 } { fail DiskError {} }
      expect piece.worker != 2
      add_up(piece, edit sum)
    },
    () => threads.sum(Workers, 1),
  )
}

test "a failure costs only its worker's reply" with Workers = pool_of(usual_config()) {
  expect sum_with_failed_read() == total_without([2], [disk_error(2, 2)])
}

test "without survive_faults, a failure ends the run"
    with Workers = pool_of(Config { ..usual_config(), survive_faults: false }) {
  expect sum_with_failed_read() fails DiskError {}
}

test "a round is lost at once when more workers fault than its overlap, and the run goes on"
    with Workers = pool_of(usual_config()) {
  on_pool(
    (call, piece, edit sum) => {
      if piece.worker == 0 { _ = tasks.sleep(1m) }
      add_up(piece, edit sum)
      if call == 1 and piece.partition == 2 { sum[0] = 1001 }
    },
    () => {
      start = Clock.monotonic()
      broken = [1, 2].map(worker => Fault { worker, partition: 2, reason: :out_of_bounds(0, 1001) })
      expect threads.sum(Workers, 1) fails :lost(why) and why == :faults(broken)
      expect Clock.monotonic() - start < 50ms
      expect threads.sum(Workers, 2) == total_without([0])
    },
  )
}

test "a worker that keeps faulting costs one round, and the overlap falls when it's well"
    with Workers = pool_of(Config { ..usual_config(), min_overlap: 0, history: 8 }) {
  on_pool(
    (call, piece, edit sum) => {
      if piece.worker == 3 and 21 <= call <= 40 { fail DiskError {} }
      add_up(piece, edit sum)
    },
    () => {
      for call in 1..=70 {
        if call == 21 {
          // One fault only loses a round whose overlap is 0.
          expect threads.sum(Workers, call) fails :lost(why) and why == :faults([disk_error(3, 3)])
          continue
        }

        total = threads.sum(Workers, call)
        expect total.values == [100, -4]
        if 22 <= call <= 40 { expect total.missing == [3] }
        if call > 60 { expect total.missing == [] }
      }
    },
  )
}

test "a fault that comes after its round is listed nowhere" with Workers = pool_of(usual_config()) {
  totals = on_pool(
    (call, piece, edit sum) => {
      if call == 1 and piece.worker == 2 {
        _ = tasks.sleep(30ms)
        fail DiskError {}
      }

      add_up(piece, edit sum)
    },
    () => [1, 2].map(call => threads.sum(Workers, call)),
  )

  for total in totals { expect total.values == [100, -4] and total.faults == [] }
}

type Mishap = nothing | failure | broken_bound

// The first round has an overlap of 2, and is over at 30 ms. At a pace of 12 ms worker 2 is then in
// its last partition, and at 16 ms in its second. Either way it would be quicker to wait for.
test "a worker that goes wrong in a round that's over is covered, unlike one that's just late"
    with Workers = pool_of(Config { ..usual_config(), min_overlap: 0, work_budget: 3 }) {
  sim.set_max_delay(0ms)
  mishap = each(Mishap.all)
  (pace, bad_partition) = each((12ms, 0), (16ms, 2), (16ms, 3))
  overlaps = on_pool(
    (call, piece, edit sum) => {
      if piece.worker == 2 { _ = tasks.sleep(pace - 10ms) }
      add_up(piece, edit sum)
      if call == 1 and piece == Piece { partition: bad_partition, worker: 2 } {
        if mishap is :failure { fail DiskError {} }
        if mishap is :broken_bound { sum[1] = -1001 }
      }
    },
    () => [1, 2, 3].map(call => {
      total = threads.sum(Workers, call)
      expect total.values == [100, -4]
      _ = tasks.sleep(1s)
      total.missing.size
    }),
  )

  // As after a silence, the first round is too fresh to judge, and is then remembered as a stall.
  expect overlaps == if mishap is :nothing { [2, 0, 0] } else { [2, 2, 1] }
}

type Unshown { code: Int }

test "plain serve takes a failure that has no text, and survives it" {
  total = with Workers = threads.Pool<Int>.new(usual_config()) {
    threads.run(
      Workers,
      count => cores.each(count, thread => threads.serve(Workers, thread, (_, piece, edit sum) => {
        if piece.worker == 2 { fail Unshown { code: 5 } }
        add_up(piece, edit sum)
      })),
      () => threads.sum(Workers, 1),
    )
  }

  reason = gradsum.FaultReason.failed("it failed, and threads.serve_with_reasons would say why")
  expect total == total_without([2], [Fault { worker: 2, partition: 2, reason }])
}

// Worker 0 hangs, so workers 1 and 2 are both among the replies.
test "a dispute loses its round whether or not faults are survived, and the run goes on"
    with Workers = pool_of(Config { ..usual_config(), survive_faults: each(false, true) }) {
  on_pool(
    (call, piece, edit sum) => {
      if piece.worker == 0 { _ = tasks.sleep(1m) }
      add_up(piece, edit sum)
      if call == 1 and piece == Piece { partition: 2, worker: 1 } { sum[0] += 1 }
    },
    () => {
      expect threads.sum(Workers, 1) fails :lost(why) and why == :dispute(2, [1, 2])
      expect threads.sum(Workers, 2) == total_without([0])
    },
  )
}

// Returns each call's overlap, which has to be 1 for a dispute, and how many calls were lost.
// Worker 0 is slow in the first ten.
fn overlaps_and_losses(is_disputed: Bool) -> (List<Int>, Int) {
  sim.set_max_delay(0ms)
  with Workers = pool_of(Config { ..usual_config(), min_overlap: 0, history: 4 }) {
    on_pool(
      (call, piece, edit sum) => {
        if piece.worker == 0 and call < 10 { _ = tasks.sleep(25ms) }
        add_up(piece, edit sum)
        if is_disputed and piece == Piece { partition: 2, worker: 1 } { sum[0] += 1 }
      },
      () => {
        var losses = 0
        overlaps = List.filled_by(30, call => {
          threads.sum(Workers, call).missing.size catch :lost(:dispute(_, _)) {
            losses += 1
            1
          }
        })

        (overlaps, losses)
      },
    )
  }
}

test "a dispute doesn't affect the choice of overlap" {
  (usual, _) = overlaps_and_losses(false)
  (disputed, losses) = overlaps_and_losses(true)
  expect disputed == usual and losses >= 10 and usual.last() == 0
}
