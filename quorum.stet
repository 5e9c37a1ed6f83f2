// Decodes a round's total from just enough of its replies.
import ./coding/combine { Factor, Term }
import ./round { Reply, Round }

// Decoding needs nothing else, so it can be done outside whatever lock guards a Coordinator.
pub unique type Quorum { pub readonly round: Round, replies: List<Reply> }
  claim all_belong_to(@replies, @round)
  claim @replies.size == @round.workers() - @round.overlap

// Whether the replies were all made for this round, each by a different worker.
internal spec fn all_belong_to(replies: [Reply], round: Round) -> Bool {
  every at, reply in replies {
    reply.round == round.id and every earlier in 0..at { replies[earlier].worker != reply.worker }
  }
}

internal fn Quorum.new(take round: Round, take replies: List<Reply>) -> Quorum {
  proved require all_belong_to(replies, round), replies.size == round.workers() - round.overlap

  Quorum { round, replies }
}

// The workers that the round did without, in order.
pub fn Quorum.missing(self) -> List<Int> {
  var is_present = List.filled(@round.workers(), false)
  for reply in @replies { is_present[reply.worker] = true }

  var missing = List.filled_by(@round.workers(), worker => worker)
  missing.retain(worker => not is_present[worker])
  missing
}

// The sum of every partition's partial sum.
pub fn Quorum.total(self) -> List<Int> {
  var total = List.filled(@round.vector_size(), 0)
  @write_total(edit total)
  total
}

// Like `total`, but overwrites a buffer of `vector_size` items that the caller already has.
pub fn Quorum.write_total(self, edit total: [Int]) {
  require total.size == @round.vector_size()

  decode(edit total, none, @replies, @factors())
}

// Like `total`, but makes it in place of one of the replies, and so needs no more memory. The
// others are dropped as soon as they can be, and `on_dropped` is then told whose they were.
internal fn Quorum.into_total(take self, on_dropped: fn([Int])) -> List<Int> {
  var factors = @factors(), replies = take @replies, unused = List<Int>()
  for at in reverse 0..replies.size {
    if factors[at].weight == 0 {
      _ = factors.swap_remove(at)
      unused.push(replies.swap_remove(at).worker)
    }
  }

  on_dropped(unused)

  own = factors.swap_remove(0)
  var total = replies.swap_remove(0).into_values()
  decode(edit total, own, replies, factors)

  used = replies.map(reply => reply.worker)
  replies.clear()
  on_dropped(used)
  total
}

// Solves for each reply's weight.
fn Quorum.factors(self) -> List<Factor> {
  by_worker = @round.scheme().weights(@missing())
  weights = @replies.map(reply => by_worker[reply.worker])

  // This costs little beside the vectors, and a wrong weight would give a total that's just noise.
  if not @round.scheme().recovers_total(@replies.map(reply => reply.shares[..]), weights) {
    panic("the weights count each partition once")
  }

  List.filled_by(weights.size, at => Factor { weight: weights[at], bound: @replies[at].bound })
}

fn decode(edit total: [Int], own: Factor?, replies: [Reply], factors: [Factor]) {
  var terms = List<Term>()
  for at, reply in replies {
    if factors[at].weight != 0 {
      terms.push(Term { values: reply.values, factor: factors[at] })
    }
  }

  _ = combine.combine(edit total, own, terms) catch _ { panic("a reply is within its bound") }
}
