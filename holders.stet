// Compares the replies that hold the same partition, by the fingerprints that they carry.
import ./loss { Loss }
import ./quorum { Quorum }
import ./round { Reply }

// Whether two of the replies have different fingerprints for a partition.
pub spec fn is_disputed(replies: [Reply], partition: Int) -> Bool {
  any one in replies {
    any other in replies { disagree(one, other, partition) }
  }
}

spec fn disagree(one: Reply, other: Reply, partition: Int) -> Bool {
  any step, found in one.fingerprints {
    one.shares[step].partition == partition and differs_from(other, partition, found)
  }
}

spec fn differs_from(reply: Reply, partition: Int, expected: u64) -> Bool {
  any step, found in reply.fingerprints {
    reply.shares[step].partition == partition and found != expected
  }
}

// Whether this names the lowest partition in dispute, and all its holders among the replies.
pub spec fn names_dispute(why: Loss, replies: [Reply]) -> Bool {
  why is :dispute(partition, holders)
    and is_disputed(replies, partition)
    and (every lower in 0..partition { not is_disputed(replies, lower) })
    and holders.is_sorted()
    and (every reply in replies {
      holders.has(reply.worker) == any share in reply.shares { share.partition == partition }
    })
    and every holder in holders {
      any reply in replies { reply.worker == holder }
    }
}

pub fn find_dispute(quorum: Quorum) -> Loss? {
  claim if result is some(why) {
    quorum.round.plan.config.compare_holders and names_dispute(why, quorum.replies)
  } else {
    every partition in 0..quorum.round.workers() { not is_disputed(quorum.replies, partition) }
  }

  if quorum.round.fingerprint_count() == 0 { return none }

  partition = try lowest_in_dispute(quorum.replies, quorum.round.workers())
  holders = quorum.replies.filter_map(reply => {
    if reply.shares.any(share => share.partition == partition) { reply.worker } else { none }
  })

  :dispute(partition, holders.sorted())
}

fn lowest_in_dispute(replies: [Reply], partitions: Size) -> Int? {
  // Any holder's fingerprint will do, since a dispute leaves another holder who differs from it.
  var expected = List.filled(partitions, u64(0))
  for reply in replies {
    for step, found in reply.fingerprints { expected[reply.shares[step].partition] = found }
  }

  var is_in_dispute = List.filled(partitions, false)
  for reply in replies {
    for step, found in reply.fingerprints {
      partition = reply.shares[step].partition
      if found != expected[partition] { is_in_dispute[partition] = true }
    }
  }

  is_in_dispute.find(true)
}
