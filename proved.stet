// Laws that tie several modules together. This file is only here for its proofs.
import ./coding/fingerprint
import ./gradsum { Coordinator, Fault, Quorum, Receipt, Reply, RoundId }
import ./holders
import ./loss
import ./plan { are_workable_weights }
import ./quorum { is_plain_sum, is_weighted_sum }

// A worker's reply to this round or its fault in it, or any that's left from another.
pub type Arrival =
  | on_time(worker: Int)
  | faulted(Fault)
  | stray(Reply)
  | stray_fault(RoundId, Fault)

// Makes the calls of a whole round, on a coordinator with any history and any settings. Replies and
// faults arrive in any order, and may be repeated. The total has this round's weights and no
// other's, and it comes whichever workers are missing or have faulted, as long as there are no more
// of those than the overlap.
pub fn whole_round(
  edit coordinator: Coordinator,
  partial_sums: [List<Int>],
  weights: [Int]?,
  take arrivals: List<Arrival>,
  now: MonotonicTime,
) -> (Size, List<Int>?) {
  spec config = old coordinator.plan.config
  spec workers = config.partition_bounds.size
  proved require partial_sums.size == workers
  proved require every partition, values in partial_sums {
    values.size == config.vector_size
      and values.all(
        value => -config.partition_bounds[partition] <= value <= config.partition_bounds[partition]
      )
  }

  proved require every arrival in arrivals {
    match arrival {
      :on_time(worker) => 0 <= worker < workers
      :stray(reply) =>
        reply.round.run != coordinator.latest.run or reply.round.number <= coordinator.latest.number
      :faulted(fault) => 0 <= fault.worker < workers
      :stray_fault(id, _) =>
        id.run != coordinator.latest.run or id.number <= coordinator.latest.number
    }
  }

  claim succeeds
    == (weights is not some(given) or are_workable_weights(given, config.partition_bounds))
  claim if succeeds and result.1 is some(total) {
    match weights {
      some(given) => is_weighted_sum(total, given, partial_sums)
      none => is_plain_sum(total, partial_sums)
    }
  }

  claim if succeeds and result.1 is none {
    range_list(0, workers).count(worker => is_well(old arrivals, worker)) < workers - result.0
  }

  round = match weights {
    some(given) => coordinator.begin_weighted_round(now, given)
    none => coordinator.begin_round(now)
  }

  for at, arrival in take arrivals {
    invariant identical(coordinator.open, some(round))
    invariant every kept in coordinator.replies { kept.is_made_from(partial_sums) }
    invariant every worker in 0..workers {
      if has_replied((old arrivals)[..at], worker) and not has_faulted(old arrivals, worker) {
        any kept in coordinator.replies { kept.worker == worker }
      }
    }

    invariant every kept in coordinator.faults {
      0 <= kept.worker < workers and has_faulted(old arrivals, kept.worker)
    }

    receipt = match take arrival {
      :on_time(worker) => {
        sums = round.partitions(worker).map(partition => partial_sums[partition][..])
        coordinator.receive(round.encode(worker, sums), now)
      }
      :faulted(fault) => coordinator.report_fault(round.id, fault)
      :stray(left_over) => coordinator.receive(left_over, now)
      :stray_fault(id, fault) => coordinator.report_fault(id, fault)
    }

    if receipt is :lost(why) {
      // Workers that agree are never refused.
      prove why is :faults(_)
      proof if why is :faults(faults) { too_few_are_well(old arrivals, faults, workers) }
      return (round.overlap, none)
    }

    if receipt is :complete(enough) {
      // No stray is among its replies.
      prove enough.is_made_from(partial_sums)
      return (round.overlap, enough.total())
    }
  }

  proof pigeonhole(
    range_list(0, workers).filter(worker => is_well(old arrivals, worker)),
    worker => worker,
    coordinator.replies.map(kept => kept.worker),
  )

  (round.overlap, none)
}

spec fn has_replied(arrivals: [Arrival], worker: Int) -> Bool {
  any arrival in arrivals { arrival is :on_time(sender) and sender == worker }
}

spec fn has_faulted(arrivals: [Arrival], worker: Int) -> Bool {
  any arrival in arrivals { arrival is :faulted(fault) and fault.worker == worker }
}

spec fn is_well(arrivals: [Arrival], worker: Int) -> Bool {
  has_replied(arrivals, worker) and not has_faulted(arrivals, worker)
}

proof fn too_few_are_well(arrivals: [Arrival], faults: [Fault], workers: Size) {
  require loss.are_in_worker_order(faults)
  require every fault in faults {
    0 <= fault.worker < workers and has_faulted(arrivals, fault.worker)
  }

  claim range_list(0, workers).count(worker => is_well(arrivals, worker)) <= workers - faults.size

  unwell = range_list(0, workers).filter(worker => not is_well(arrivals, worker))
  prove every fault in faults { unwell.has(fault.worker) } by {
    prove range_list(0, workers)[fault.worker] == fault.worker
      and not is_well(arrivals, fault.worker)
  }

  pigeonhole(faults, fault => fault.worker, unwell)
}

// With `compare_holders`, no total is made from two answers for a partition that differ in one
// item.
pub fn receive_and_compare(
  edit coordinator: Coordinator,
  take reply: Reply,
  now: MonotonicTime,
) -> Receipt {
  proved require coordinator.plan.config.compare_holders
  claim if result is :complete(enough) {
    every one in enough.replies {
      every other in enough.replies {
        one.worker == other.worker or not are_one_item_apart(one, other)
      }
    }
  }

  receipt = coordinator.receive(reply, now)
  proof if receipt is :complete(enough) {
    prove every one in enough.replies {
      every other in enough.replies {
        one.worker == other.worker or not are_one_item_apart(one, other)
      }
    } by {
      one_change_is_disputed(enough, one, other)
    }
  }

  receipt
}

proof fn one_change_is_disputed(enough: Quorum, one: Reply, other: Reply) {
  require enough.round.plan.config.compare_holders
  require any reply in enough.replies { identical(reply, one) }
  require any reply in enough.replies { identical(reply, other) }
  require every partition in 0..enough.round.workers() {
    not holders.is_disputed(enough.replies, partition)
  }

  claim one.worker == other.worker or not are_one_item_apart(one, other)

  if one.worker != other.worker {
    prove every step, share in one.shares {
      every other_step, other_share in other.shares {
        share.partition != other_share.partition
          or not fingerprint.differ_in_one_item(one.inputs[step], other.inputs[other_step])
      }
    } by {
      if share.partition == other_share.partition {
        fingerprint.one_change_shows(one.inputs[step], other.inputs[other_step])
        prove not holders.is_disputed(enough.replies, share.partition)
        prove one.fingerprints[step] == other.fingerprints[other_step]
      }
    }
  }
}

spec fn are_one_item_apart(one: Reply, other: Reply) -> Bool {
  any step, share in one.shares {
    any other_step, other_share in other.shares {
      share.partition == other_share.partition
        and fingerprint.differ_in_one_item(one.inputs[step], other.inputs[other_step])
    }
  }
}
