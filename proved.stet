// Laws that tie several modules together. This file is only here for its proofs.
import ./gradsum { Coordinator, Reply }
import ./quorum { is_plain_sum }

// A worker's reply to this round, or any reply that's left from another.
pub type Arrival = on_time(worker: Int) | stray(Reply)

// Makes the calls of a whole round, on a coordinator with any history. Replies arrive in any order,
// and may be repeated. The total is the plain sum, and it comes whichever workers are missing, as
// long as there are no more of those than the round's overlap.
pub fn whole_round(
  edit coordinator: Coordinator,
  partial_sums: [List<Int>],
  take arrivals: List<Arrival>,
  now: MonotonicTime,
) -> (Size, List<Int>?) {
  spec config = old coordinator.plan.config
  spec workers = config.partition_bounds.size
  proved require partial_sums.size == workers
  proved require every partition, values in partial_sums {
    values.size == config.vector_size
      and values.all(
        value => -config.partition_bounds[partition] <= value <= config.partition_bounds[partition]
      )
  }

  proved require every arrival in arrivals {
    match arrival {
      :on_time(worker) => 0 <= worker < workers
      :stray(reply) =>
        reply.round.run != coordinator.latest.run or reply.round.number <= coordinator.latest.number
    }
  }

  claim never fails
  claim if succeeds and result.1 is some(total) { is_plain_sum(total, partial_sums) }
  claim if succeeds and result.1 is none {
    range_list(0, workers).count(worker => has_replied(old arrivals, worker)) < workers - result.0
  }

  round = coordinator.begin_round(now)
  for at, arrival in take arrivals {
    invariant identical(coordinator.open, some(round))
    invariant every kept in coordinator.replies { kept.is_made_from(partial_sums) }
    invariant every worker in 0..workers {
      if has_replied((old arrivals)[..at], worker) {
        any kept in coordinator.replies { kept.worker == worker }
      }
    }

    reply = match take arrival {
      :on_time(worker) =>
        round.encode(worker, round.partitions(worker).map(partition => partial_sums[partition][..]))
      :stray(left_over) => left_over
    }

    if coordinator.receive(reply, now) is :complete(enough) {
      // No stray is among its replies.
      prove enough.is_made_from(partial_sums)
      return (round.overlap, enough.total())
    }
  }

  proof pigeonhole(
    range_list(0, workers).filter(worker => has_replied(old arrivals, worker)),
    worker => worker,
    coordinator.replies.map(kept => kept.worker),
  )

  (round.overlap, none)
}

spec fn has_replied(arrivals: [Arrival], worker: Int) -> Bool {
  any arrival in arrivals { arrival is :on_time(sender) and sender == worker }
}
