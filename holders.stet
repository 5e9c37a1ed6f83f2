// Compares the replies that hold the same partition, by the fingerprints that they carry.
import ./loss { Loss }
import ./quorum { Quorum }
import ./round { Reply }

// Whether two of the replies have different fingerprints for a partition.
pub spec fn is_disputed(replies: [Reply], partition: Int) -> Bool {
  any one in replies {
    any other in replies { disagree(one, other, partition) }
  }
}

spec fn disagree(one: Reply, other: Reply, partition: Int) -> Bool {
  any step, found in one.fingerprints {
    one.shares[step].partition == partition and differs_from(other, partition, found)
  }
}

spec fn differs_from(reply: Reply, partition: Int, expected: u64) -> Bool {
  any step, found in reply.fingerprints {
    reply.shares[step].partition == partition and found != expected
  }
}

// Whether this names the lowest partition in dispute, and all its holders among the replies.
pub spec fn names_dispute(why: Loss, replies: [Reply]) -> Bool {
  why is :dispute(partition, holders)
    and is_disputed(replies, partition)
    and (every lower in 0..partition { not is_disputed(replies, lower) })
    and holders.is_sorted()
    and (every reply in replies {
      holders.has(reply.worker) == any share in reply.shares { share.partition == partition }
    })
    and every holder in holders {
      any reply in replies { reply.worker == holder }
    }
}

pub fn find_dispute(quorum: Quorum) -> Loss? {
  claim if result is some(why) {
    quorum.round.plan.config.compare_holders and names_dispute(why, quorum.replies)
  } else {
    every partition in 0..quorum.round.workers() { not is_disputed(quorum.replies, partition) }
  }

  if quorum.round.fingerprint_count() == 0 { return none }

  partition = try lowest_in_dispute(quorum.replies, quorum.round.workers())
  holders = quorum.replies.filter_map(reply => {
    if reply.shares.any(share => share.partition == partition) { reply.worker } else { none }
  })

  :dispute(partition, holders.sorted())
}

fn lowest_in_dispute(replies: [Reply], partitions: Size) -> Int? {
  claim if result is some(lowest) { 0 <= lowest < partitions and is_disputed(replies, lowest) }
  claim every partition in 0..(result else partitions) { not is_disputed(replies, partition) }

  // Any holder's fingerprint will do, since a dispute leaves another holder who differs from it.
  expected = one_fingerprint_each(replies, partitions)
  var is_in_dispute = List.filled(partitions, false)
  for at, reply in replies {
    invariant is_in_dispute.size == partitions and every partition, is_marked in is_in_dispute {
      is_marked == any done in replies[..at] { differs_from(done, partition, expected[partition]) }
    }

    mark_differences(edit is_in_dispute, reply, expected)
  }

  is_in_dispute.find(true)
}

fn one_fingerprint_each(replies: [Reply], partitions: Size) -> List<u64> {
  claim result.size == partitions and are_given(result, replies, replies.size, 0)

  var chosen = List.filled(partitions, u64(0))
  for at, reply in replies {
    for step, found in reply.fingerprints {
      invariant chosen.size == partitions and are_given(chosen, replies, at, step)

      chosen[reply.shares[step].partition] = found
    }
  }

  chosen
}

// Whether a reply gives the fingerprint that's chosen for each partition that has come up, in the
// first `count` replies and the first `steps` of the next.
spec fn are_given(chosen: [u64], replies: [Reply], count: Int, steps: Int) -> Bool {
  every at, reply in replies {
    every step in 0..reply.fingerprints.size {
      partition = reply.shares[step].partition
      if at < count or (at == count and step < steps) {
        0 <= partition < chosen.size and is_given(replies, partition, chosen[partition])
      }
    }
  }
}

spec fn is_given(replies: [Reply], partition: Int, expected: u64) -> Bool {
  any reply in replies {
    any step, found in reply.fingerprints {
      reply.shares[step].partition == partition and found == expected
    }
  }
}

fn mark_differences(edit is_in_dispute: [Bool], reply: Reply, expected: [u64]) {
  require is_in_dispute.size == expected.size
  claim every partition, is_marked in is_in_dispute {
    is_marked
      == (old is_in_dispute[partition] or differs_from(reply, partition, expected[partition]))
  }

  for step, found in reply.fingerprints {
    partition = reply.shares[step].partition
    if found != expected[partition] { is_in_dispute[partition] = true }
  }
}
