// Plays runs in which workers go wrong, on a simulated clock. A round's input is the number of its
// call.
import random
import sim
import tasks
import ./gradsum { Config, Fault }
import ./pools { Workers, add_up, careful_config, on_pool, on_pool_with_reasons, pool_of }
import ./threads { Piece, Total }

type DiskError {}

DiskError is Shown {
  fn text(self) -> Text { "disk error" }
}

fn disk_error(worker: Int, partition: Int) -> Fault {
  Fault { worker, partition, reason: :failed("disk error") }
}

fn total_without(missing: [Int], faults: [Fault] = []) -> Total {
  Total { values: [100, -4], missing, faults }
}

fn sum_with_failed_read() -> Total {
  on_pool_with_reasons(
    (_, piece, edit sum) => {
      if piece == Piece { partition: 2, worker: 2 } { fail DiskError {} }
      expect piece.worker != 2
      add_up(piece, edit sum)
    },
    () => threads.sum(Workers, 1),
  )
}

test "a failure costs only its worker's reply" with Workers = pool_of(careful_config()) {
  expect sum_with_failed_read() == total_without([2], [disk_error(2, 2)])
}

test "without survive_faults, a failure ends the run"
    with Workers = pool_of(Config { ..careful_config(), survive_faults: false }) {
  expect sum_with_failed_read() fails DiskError {}
}

test "a round is lost at once when more workers fault than its overlap, and the run goes on"
    with Workers = pool_of(careful_config()) {
  on_pool_with_reasons(
    (call, piece, edit sum) => {
      if piece.worker == 0 { _ = tasks.sleep(1m) }
      add_up(piece, edit sum)
      if call == 1 and piece.partition == 2 { sum[0] = 1001 }
    },
    () => {
      start = Clock.monotonic()
      broken = [1, 2].map(worker => Fault { worker, partition: 2, reason: :out_of_bounds(0, 1001) })
      expect threads.sum(Workers, 1) fails :lost(why) and why == :faults(broken)
      expect Clock.monotonic() - start < 50ms
      expect threads.sum(Workers, 2) == total_without([0])
    },
  )
}

test "a worker that keeps faulting costs one round, and the overlap falls when it's well"
    with Workers = pool_of(Config { ..careful_config(), min_overlap: 0, history: 8 }) {
  on_pool_with_reasons(
    (call, piece, edit sum) => {
      if piece.worker == 3 and 21 <= call <= 40 { fail DiskError {} }
      add_up(piece, edit sum)
    },
    () => {
      for call in 1..=70 {
        if call == 21 {
          // One fault only loses a round whose overlap is 0.
          expect threads.sum(Workers, call) fails :lost(why) and why == :faults([disk_error(3, 3)])
          continue
        }

        total = threads.sum(Workers, call)
        expect total.values == [100, -4]
        if 22 <= call <= 40 { expect total.missing == [3] }
        if call > 60 { expect total.missing == [] }
      }
    },
  )
}

test "a fault that comes after its round is listed nowhere"
    with Workers = pool_of(careful_config()) {
  totals = on_pool_with_reasons(
    (call, piece, edit sum) => {
      if call == 1 and piece.worker == 2 {
        _ = tasks.sleep(30ms)
        fail DiskError {}
      }

      add_up(piece, edit sum)
    },
    () => [1, 2].map(call => threads.sum(Workers, call)),
  )

  for total in totals { expect total.values == [100, -4] and total.faults == [] }
}

type Mishap = nothing | failure | broken_bound

// The first round has an overlap of 2, and is over at 30 ms. At a pace of 12 ms worker 2 is then in
// its last partition, and at 16 ms in its second. Either way it would be quicker to wait for.
test "a worker that goes wrong in a round that's over is covered, unlike one that's just late"
    with Workers = pool_of(Config { ..careful_config(), min_overlap: 0, work_budget: 3 }) {
  sim.set_max_delay(0ms)
  mishap = each(Mishap.all)
  (pace, bad_partition) = each((12ms, 0), (16ms, 2), (16ms, 3))
  overlaps = on_pool_with_reasons(
    (call, piece, edit sum) => {
      if piece.worker == 2 { _ = tasks.sleep(pace - 10ms) }
      add_up(piece, edit sum)
      if call == 1 and piece == Piece { partition: bad_partition, worker: 2 } {
        if mishap is :failure { fail DiskError {} }
        if mishap is :broken_bound { sum[1] = -1001 }
      }
    },
    () => [1, 2, 3].map(call => {
      total = threads.sum(Workers, call)
      expect total.values == [100, -4]
      _ = tasks.sleep(1s)
      total.missing.size
    }),
  )

  // As after a silence, the first round is too fresh to judge. It's then remembered as a stall only
  // if the worker never got past its first partition, which is all that it would have with no
  // overlap.
  is_stall = mishap is :failure and bad_partition == 2
  expect overlaps == if mishap is :nothing { [2, 0, 0] } else { [2, 2, Int(is_stall)] }
}

type Unshown { code: Int }

test "plain serve takes a failure that has no text, and survives it"
    with Workers = pool_of(careful_config()) {
  total = on_pool(
    (_, piece, edit sum) => {
      if piece.worker == 2 { fail Unshown { code: 5 } }
      add_up(piece, edit sum)
    },
    () => threads.sum(Workers, 1),
  )

  reason = gradsum.FaultReason.failed("it failed, and threads.serve_with_reasons would say why")
  expect total == total_without([2], [Fault { worker: 2, partition: 2, reason }])
}

// Worker 0 hangs, so workers 1 and 2 are both among the replies.
test "a dispute loses its round whether or not faults are survived, and the run goes on"
    with Workers = pool_of(Config { ..careful_config(), survive_faults: each(false, true) }) {
  on_pool_with_reasons(
    (call, piece, edit sum) => {
      if piece.worker == 0 { _ = tasks.sleep(1m) }
      add_up(piece, edit sum)
      if call == 1 and piece == Piece { partition: 2, worker: 1 } { sum[0] += 1 }
    },
    () => {
      expect threads.sum(Workers, 1) fails :lost(why) and why == :dispute(2, [1, 2])
      expect threads.sum(Workers, 2) == total_without([0])
    },
  )
}

// Returns each call's overlap, which has to be 1 for a dispute, and how many calls were lost.
// Worker 0 is slow in the first ten.
fn overlaps_and_losses(is_disputed: Bool) -> (List<Int>, Int) {
  sim.set_max_delay(0ms)
  with Workers = pool_of(Config { ..careful_config(), min_overlap: 0, history: 4 }) {
    on_pool_with_reasons(
      (call, piece, edit sum) => {
        if piece.worker == 0 and call < 10 { _ = tasks.sleep(25ms) }
        add_up(piece, edit sum)
        if is_disputed and piece == Piece { partition: 2, worker: 1 } { sum[0] += 1 }
      },
      () => {
        var losses = 0
        overlaps = List.filled_by(30, call => {
          threads.sum(Workers, call).missing.size catch :lost(:dispute(_, _)) {
            losses += 1
            1
          }
        })

        (overlaps, losses)
      },
    )
  }
}

test "a dispute doesn't affect the choice of overlap" {
  (usual, _) = overlaps_and_losses(false)
  (disputed, losses) = overlaps_and_losses(true)
  expect disputed == usual and losses >= 10 and usual.last() == 0
}

type Conduct = well | slow | failing | slow_to_fail | out_of_bounds | off_by_one

// Each call's sums are its own, so anything that strays from one round into another shows.
fn behave(conduct: Conduct, call: Int, piece: Piece, edit sum: [Int]) {
  sum[0] += call + 1
  sum[1] += 10 * piece.partition
  _ = tasks.sleep(if conduct is :slow | :slow_to_fail { 30ms } else { 1ms })
  match conduct {
    :well | :slow => {}
    :failing | :slow_to_fail => fail DiskError {}
    :out_of_bounds => sum[0] = 1001 + call
    :off_by_one => sum[1] += 1
  }
}

// `conduct[worker][step]` is how each worker behaves in each of its partitions.
fn is_true_fault(fault: Fault, call: Int, conduct: [List<Conduct>]) -> Bool {
  match conduct[fault.worker][(fault.partition - fault.worker).floor_mod(4)] {
    :failing | :slow_to_fail => fault.reason == :failed("disk error")
    :out_of_bounds => fault.reason == :out_of_bounds(0, 1001 + call)
    :well | :slow | :off_by_one => false
  }
}

fn expect_fair_outcome(call: Int, conduct: [List<Conduct>]) {
  total = threads.sum(Workers, call) catch :lost(why) {
    match why {
      :faults(faults) => {
        expect 1 <= faults.size <= 3 and faults.map(fault => fault.worker).is_sorted()
        expect faults.all(fault => is_true_fault(fault, call, conduct))
      }
      :dispute(partition, holders) => {
        wrong = holders.count(who => conduct[who][(partition - who).floor_mod(4)] is :off_by_one)
        expect 0 < wrong < holders.size
      }
    }

    return
  }

  for fault in total.faults {
    expect is_true_fault(fault, call, conduct) and total.missing.has(fault.worker)
  }

  var expected = [4 * (call + 1), 60]
  for partition in 0..4 {
    var offsets = Set<Int>()
    for step in 0..=total.missing.size {
      worker = (partition - step).floor_mod(4)
      if total.missing.has(worker) { continue }
      expect conduct[worker][step] is :well | :slow | :off_by_one
      _ = offsets.add(Int(conduct[worker][step] is :off_by_one))
    }

    expect offsets.size == 1
    expected[1] += offsets.keys()[0]
  }

  expect total.values == expected
}

// Each of three callers makes three calls, and in the last all the workers are well.
test "callers who sum at once each get a true total or a true reason, whatever workers do"
    with Workers =
      pool_of(Config { ..careful_config(), min_overlap: 0, work_budget: 3, history: 2 }) {
  simulate(() => {
    var rng = random.new(Sim.below(1_000_000))
    conduct = List.filled_by(9, call => List.filled_by(4, _ => List.filled_by(3, _ => {
      if call % 3 == 2 or rng.below(4) > 0 { Conduct.well } else { Conduct.all[rng.below(6)] }
    })))

    on_pool_with_reasons(
      (call, piece, edit sum) => {
        step = (piece.partition - piece.worker).floor_mod(4)
        behave(conduct[call][piece.worker][step], call, piece, edit sum)
      },
      () => {
        _ = tasks.map_index(3, caller => {
          for call in 3 * caller..3 * caller + 3 { expect_fair_outcome(call, conduct[call]) }
        })
      },
    )
  })
}

test "a round that's lost after its caller has timed out leaves nothing to the next"
    with Workers = pool_of(careful_config()) {
  conduct = each(Conduct.failing, Conduct.off_by_one)
  total = simulate(
    () => on_pool_with_reasons(
      (call, piece, edit sum) => {
        is_wrong = call == 0 and piece.partition == piece.worker
        behave(if is_wrong { conduct } else { :well }, call, piece, edit sum)
      },
      () => {
        expect tasks.limit_waits(
          500us * Sim.below(6),
          () => threads.sum(Workers, 0),
        ) fails :interrupted | :lost(_)
        _ = tasks.sleep(5ms * Sim.below(2))
        threads.sum(Workers, 1)
      },
    )
  )

  expect total.values == [8, 60] and total.faults == []
}

test "a failure that the end of the run caused isn't a fault"
    with Workers = pool_of(careful_config()) {
  on_pool_with_reasons(
    (_, piece, edit sum) => {
      if piece.worker == 0 and tasks.sleep(1h) is not :woke { fail DiskError {} }
      add_up(piece, edit sum)
    },
    () => { expect threads.sum(Workers, 1) == total_without([0]) },
  )

  expect Workers.report_fault never called
}

test "one fault doesn't keep the overlap up for a caller who pauses between calls"
    with Workers = pool_of(Config { ..careful_config(), min_overlap: 0 }) {
  time_to_fail = each(0ms, 1ms, 10ms)
  on_pool_with_reasons(
    (call, piece, edit sum) => {
      if call == 5 and piece.worker == 2 {
        _ = tasks.sleep(time_to_fail)
        fail DiskError {}
      }

      add_up(piece, edit sum)
    },
    () => {
      var with_overlap = 0
      for call in 1..=50 {
        _ = tasks.sleep(1s)
        if call == 5 {
          expect threads.sum(Workers, call) fails :lost(_)
          continue
        }

        total = threads.sum(Workers, call)
        expect total.values == [100, -4]
        if call > 5 and not total.missing.is_empty() { with_overlap += 1 }
      }

      expect with_overlap <= 2
    },
  )
}

// Returns each call's overlap, or none if it had no total. The workers go wrong or stall now and
// then, and some calls time out, but all the workers are idle within 100 ms of a round's end.
fn overlaps_with_pause(seed: u32, pause: Duration) -> List<Int?> {
  sim.set_max_delay(0ms)
  var rng = random.new(seed)
  config = Config { ..careful_config(), min_overlap: 0, work_budget: 2 + rng.below(3) }
  limits = List.filled_by(40, _ => if rng.below(8) == 0 { 500us + 1ms * rng.below(40) } else { 1h })
  conduct = List.filled_by(40, _ => List.filled_by(16, _ => {
    if rng.below(20) > 0 { Conduct.well } else { Conduct.all[rng.below(6)] }
  }))

  with Workers = pool_of(config) {
    on_pool_with_reasons(
      (call, piece, edit sum) => {
        // No two workers finish at once, since their order could then differ between runs.
        _ = tasks.sleep(9ms + 7us * piece.worker)
        behave(conduct[call][4 * piece.worker + piece.partition], call, piece, edit sum)
      },
      () => List.filled_by(limits.size, call => {
        _ = tasks.sleep(pause)
        tasks.limit_waits(
          limits[call],
          () => some(Int(threads.sum(Workers, call).missing.size)),
        ) catch no_total {
          expect no_total is :interrupted | :lost(_)
          none
        }
      }),
    )
  }
}

test "once the workers are idle, the length of a pause makes no difference to any overlap" (
  seed: u32,
) {
  expect overlaps_with_pause(seed, 1h) == overlaps_with_pause(seed, 100ms)
}

test "a hung worker and a fault hold up a round whose overlap covers only one of them"
    with Workers = pool_of(Config { ..careful_config(), vector_size: 1 }) {
  on_pool_with_reasons(
    (call, piece, edit sum) => {
      _ = tasks.sleep(if piece.worker == 0 { 1h } else { 10ms })
      if call == 1 and piece.worker == 2 { fail DiskError {} }
      sum[0] += 10 * (piece.partition + 1)
    },
    () => {
      expect tasks.limit_waits(1s, () => threads.sum(Workers, 1)) fails :interrupted
      expect tasks.limit_waits(1s, () => threads.sum(Workers, 2)).values == [100]
    },
  )
}
