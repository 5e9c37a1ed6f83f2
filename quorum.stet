// Decodes a round's total from just enough of its replies.
import ./coding/combine { Term }
import ./coding/field
import ./coding/scheme
import ./round { Reply, Round }

// Decoding needs nothing else, so it can be done outside whatever lock guards a Coordinator.
pub unique type Quorum { pub readonly round: Round, replies: List<Reply> }
  claim all_belong_to(@replies, @round)
  claim @replies.size == @round.workers() - @round.overlap

// Whether the replies were all made for this round, each by a different worker.
internal spec fn all_belong_to(replies: [Reply], round: Round) -> Bool {
  every at, reply in replies {
    reply.round == round.id and every earlier in 0..at { replies[earlier].worker != reply.worker }
  }
}

internal fn Quorum.new(take round: Round, take replies: List<Reply>) -> Quorum {
  proved require all_belong_to(replies, round), replies.size == round.workers() - round.overlap

  Quorum { round, replies }
}

// The workers that the round did without, in order.
pub fn Quorum.missing(self) -> List<Int> {
  present = Set.of(@replies.map(reply => reply.worker))
  List.filled_by(@round.workers(), worker => worker).filter(worker => not present.has(worker))
}

// The sum of every partition's partial sum.
pub fn Quorum.total(self) -> List<Int> {
  var total = List.filled(@round.vector_size(), 0)
  @write_total(edit total)
  total
}

// Like `total`, but overwrites a buffer of `vector_size` items that the caller already has.
pub fn Quorum.write_total(self, edit total: [Int]) {
  require total.size == @round.vector_size()

  missing = @missing()
  weights = @replies.map(reply => scheme.weight(reply.worker, missing))

  // This costs little beside the vectors, and a wrong weight would give a total that's just noise.
  if not @round.scheme().recovers_total(@replies.map(reply => reply.shares[..]), weights) {
    panic("the weights count each partition once")
  }

  var terms = List<Term>()
  for at, reply in @replies {
    terms.push(Term { values: reply.values, weight: weights[at], bound: field.max_magnitude })
  }

  combine.combine(terms, edit total) catch _ { panic("a reply holds only residues") }
}
