// Decodes a round's total from just enough of its replies.

part proofs/quorum

import ./coding/combine { Factor, Term }
import ./coding/field { congruent }
import ./coding/scheme { Scheme, Share, multiple_of, times_counted }
import ./loss { Fault, are_in_worker_order }
import ./plan { weighted_reach }
import ./round { Reply, Round, coded_item, item }

// Decoding needs nothing else, so it can be done outside whatever lock guards a Coordinator.
pub unique type Quorum {
  pub readonly round: Round,
  internal readonly replies: List<Reply>,
  // The faults that were reported before the round ended.
  pub readonly faults: List<Fault>,
}
  claim all_belong_to(@replies, @round)
  claim @replies.size == @round.workers() - @round.overlap
  claim every reply in @replies { fits(reply, @round) }
  claim are_in_worker_order(@faults) and are_among_missing(@faults, @replies)

fn fits(reply: Reply, round: Round) -> Bool {
  reply.scheme == round.scheme()
    and reply.values.size == round.vector_size()
    and reply.fingerprints.size == round.fingerprint_count()
    and round.has_weights_of(reply.shares)
}

// Whether the replies were all made for this round, each by a different worker.
internal spec fn all_belong_to(replies: [Reply], round: Round) -> Bool {
  every at, reply in replies {
    reply.round == round.id and every earlier in 0..at { replies[earlier].worker != reply.worker }
  }
}

internal spec fn are_among_missing(faults: [Fault], replies: [Reply]) -> Bool {
  every fault in faults {
    every reply in replies { reply.worker != fault.worker }
  }
}

// Whether there's a partial sum for each partition, as it was declared, and every worker that
// replied used those.
pub spec fn Quorum.is_made_from(self, partial_sums: [List<Int>]) -> Bool {
  partial_sums.size == @round.workers()
    and (every partition, values in partial_sums { @round.allows(partition, values) })
    and every reply in @replies { reply.is_made_from(partial_sums) }
}

pub spec fn is_plain_sum(total: [Int], partial_sums: [List<Int>]) -> Bool {
  (every values in partial_sums { values.size == total.size })
    and every at, value in total { value == partial_sums.sum(values => values[at]) }
}

pub spec fn is_weighted_sum(total: [Int], weights: [Int], partial_sums: [List<Int>]) -> Bool {
  weights.size == partial_sums.size
    and (every values in partial_sums { values.size == total.size })
    and every at, value in total {
      value == range_list(0, weights.size)
        .sum(partition => weights[partition] * partial_sums[partition][at])
    }
}

// The main promise: whichever partial sums the replies were made from, this is their integer sum,
// with the round's weights if it has any.
pub spec fn Quorum.has_total(self, total: [Int]) -> Bool {
  every partial_sums: List<List<Int>> {
    if @is_made_from(partial_sums) { is_total(total, @round, partial_sums) }
  }
}

spec fn is_total(total: [Int], round: Round, partial_sums: [List<Int>]) -> Bool {
  match round.weights {
    some(weights) => is_weighted_sum(total, weights, partial_sums)
    none => is_plain_sum(total, partial_sums)
  }
}

internal fn Quorum.new(
  take round: Round,
  take replies: List<Reply>,
  take faults: List<Fault> = [],
) -> Quorum {
  // Replies with one id were made for one round, so this can only fail by a bug of ours.
  require every reply in replies { fits(reply, round) }
  proved require all_belong_to(replies, round), replies.size == round.workers() - round.overlap
  proved require are_in_worker_order(faults), are_among_missing(faults, replies)

  Quorum { round, replies, faults }
}

// The workers that the round did without, in order.
pub fn Quorum.missing(self) -> List<Int> {
  claim result.size == @round.overlap and every worker in result { 0 <= worker < @round.workers() }
  claim every worker in 0..@round.workers() {
    result.has(worker) != any reply in @replies { reply.worker == worker }
  }

  var is_present = List.filled(@round.workers(), false)
  for at, reply in @replies {
    invariant is_present.size == @round.workers() and is_present.count(present => present) == at
    invariant every worker, present in is_present {
      present == any earlier in @replies[..at] { earlier.worker == worker }
    }

    is_present[reply.worker] = true
  }

  var missing = List.filled_by(@round.workers(), worker => worker)
  prove missing == range_list(0, is_present.size)
  missing.retain(worker => not is_present[worker])
  proof scheme.unmarked_indexes(is_present)
  missing
}

// The sum of every partition's partial sum, times its weight if the round has weights.
pub fn Quorum.total(self) -> List<Int> {
  claim @has_total(result)
  claim never panics

  var total = List.filled(@round.vector_size(), 0)
  @write_total(edit total)
  total
}

// Like `total`, but overwrites a buffer of `vector_size` items that the caller already has.
pub fn Quorum.write_total(self, edit total: [Int]) {
  require total.size == @round.vector_size()
  claim @has_total(total)
  claim never panics

  factors = @factors()
  decode(edit total, none, @replies, factors)
  proof decoding_is_exact(self, factors, total)
}

// Like `total`, but makes it in place of one of the replies, and so needs no more memory. The
// others are dropped as soon as they can be, and `on_dropped` is then told whose they were.
internal fn Quorum.into_total(take self, on_dropped: fn([Int])) -> List<Int> {
  claim (old self).has_total(result)

  var factors = @factors(), replies = take @replies, unused = List<Int>()
  spec (all_factors, all_replies, size) = (factors, replies, (old self).round.vector_size())
  proof some_reply_is_needed(old self, factors)
  for at in reverse 0..replies.size {
    invariant at <= replies.size == factors.size
      and any factor in factors { factor.multiplier != 0 }
    invariant every index, reply in replies {
      reply.values.size == size and factors[index].bound == reply.bound
    }

    invariant every i in 0..size {
      scaled_sum(replies, factors, i) == scaled_sum(all_replies, all_factors, i)
    }

    if factors[at].multiplier == 0 {
      proof without_one(replies, factors, at, size)
      _ = factors.swap_remove(at)
      unused.push(replies.swap_remove(at).worker)
    }
  }

  on_dropped(unused)

  proof without_one(replies, factors, 0, size)
  own = factors.swap_remove(0)
  var total = replies.swap_remove(0).into_values()
  decode(edit total, own, replies, factors)
  proof decoding_is_exact(old self, all_factors, total)

  used = replies.map(reply => reply.worker)
  replies.clear()
  on_dropped(used)
  total
}

// Solves for each reply's scale, which is its multiplier in the total. The round's weights are
// already in the replies, and play no part in this.
fn Quorum.factors(self) -> List<Factor> {
  claim @is_decoded_by(result)
  claim result.size == @replies.size
    and every at, factor in result { factor.bound == @replies[at].bound }
  claim never panics

  by_worker = @round.scheme().scales(@missing())
  scales = @replies.map(reply => by_worker[reply.worker])
  proof scales_pass_the_check(self, by_worker)

  // This costs little beside the vectors, and a wrong scale would give a total that's just noise.
  if not @round.scheme().recovers_total(@replies.map(reply => reply.shares[..]), scales) {
    panic("the scales count each partition once")
  }

  factors =
    List.filled_by(scales.size, at => Factor { multiplier: scales[at], bound: @replies[at].bound })

  prove factors.map(factor => factor.multiplier) == scales
  factors
}

fn decode(edit total: [Int], own: Factor?, replies: [Reply], factors: [Factor]) {
  require replies.size == factors.size
  proved require every at, reply in replies {
    reply.values.size == total.size and factors[at].bound == reply.bound
  }

  proved require own is not some(factor) or every value in total { factor.allows(value) }
  claim never panics
  claim every i, value in total {
    -field.max_magnitude <= value <= field.max_magnitude
      and congruent(
        value,
        (own?.multiplier else 0) * old total[i] + scaled_sum(replies, factors, i),
      )
  }

  var terms = List<Term>()
  for at, reply in replies {
    invariant every term in terms {
      term.values.size == total.size and every value in term.values { term.factor.allows(value) }
    }

    invariant every i in 0..total.size {
      terms.sum(term => term.factor.multiplier * term.item(i))
        == scaled_sum(replies[..at], factors[..at], i)
    }

    if factors[at].multiplier != 0 {
      terms.push(Term { values: reply.values, factor: factors[at] })
    }
  }

  var no_fingerprints = List<u64>()
  _ = combine.combine(edit total, own, terms, edit no_fingerprints) catch _ {
    panic("a reply is within its bound")
  }
}
