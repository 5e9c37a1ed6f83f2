// Why the scaled replies add up to the exact integer sum.
part of quorum

spec fn Quorum.is_decoded_by(self, factors: [Factor]) -> Bool {
  @round.scheme().counts_each_once(
    @replies.map(reply => reply.shares[..]),
    factors.map(factor => factor.multiplier),
  )
}

// The scales that count each partition once over all the workers do so over those who replied.
proof fn scales_pass_the_check(quorum: Quorum, by_worker: [Int]) {
  spec code = quorum.round.scheme()
  spec shares = quorum.replies.map(reply => reply.shares[..])
  spec scales = quorum.replies.map(reply => by_worker[reply.worker])

  require code.is_decoded_by(by_worker)
  require every worker, scale in by_worker {
    scale == 0 or any reply in quorum.replies { reply.worker == worker }
  }

  claim code.counts_each_once(shares, scales)

  senders = quorum.replies.map(reply => reply.worker)
  prove every partition in 0..code.workers {
    congruent(times_counted(partition, shares, scales), 1)
  } by {
    counts = range_list(0, by_worker.size)
      .map(worker => by_worker[worker] * code.multiple_for(worker, partition))
    scheme.sum_of_some(counts, senders)
    prove counts.sum() == code.count_of(partition, by_worker)
    prove every end in 0..senders.size + 1 {
      congruent(
        times_counted(partition, shares[..end], scales[..end]),
        senders[..end].sum(worker => counts[worker]),
      )
    } by {
      if end > 0 {
        scheme.shares_have_multiple(code, senders[end - 1], shares[end - 1], partition)
        field.congruent_multiples(
          multiple_of(partition, shares[end - 1]),
          code.multiple_for(senders[end - 1], partition),
          scales[end - 1],
        )
      }
    }
  }
}

// The exact sum of one item of each reply, times the reply's scale.
spec fn scaled_sum(replies: [Reply], factors: [Factor], at: Int) -> Int {
  require replies.size == factors.size

  range_list(0, replies.size)
    .sum(index => factors[index].multiplier * (replies[index].values.get(at) else 0))
}

proof fn without_one(replies: [Reply], factors: [Factor], index: Int, size: Int) {
  require 0 <= index < replies.size == factors.size
  claim every at in 0..size {
    scaled_sum(replies.swap_removed(index), factors.swap_removed(index), at)
      == scaled_sum(replies, factors, at)
        - factors[index].multiplier * (replies[index].values.get(at) else 0)
  } by {
    products = range_list(0, replies.size)
      .map(each => factors[each].multiplier * (replies[each].values.get(at) else 0))
    (fewer_replies, fewer_factors) = (replies.swap_removed(index), factors.swap_removed(index))
    fewer = range_list(0, fewer_replies.size)
      .map(each => fewer_factors[each].multiplier * (fewer_replies[each].values.get(at) else 0))
    prove fewer == products.swap_removed(index)
    sum_swapped_out(products, index, product => product)
    prove scaled_sum(fewer_replies, fewer_factors, at) == fewer.sum()
  }
}

proof fn some_reply_is_needed(quorum: Quorum, factors: [Factor]) {
  require quorum.is_decoded_by(factors)
  claim any factor in factors { factor.multiplier != 0 }

  prove counts_of(quorum.replies, factors, 1)[0] != 0
}

proof fn decoding_is_exact(quorum: Quorum, factors: [Factor], total: [Int]) {
  require quorum.is_decoded_by(factors), total.size == quorum.round.vector_size()
  require every at, value in total {
    -field.max_magnitude <= value <= field.max_magnitude
      and congruent(value, scaled_sum(quorum.replies, factors, at))
  }

  claim quorum.has_total(total)

  prove every partial_sums: List<List<Int>> {
    if quorum.is_made_from(partial_sums) { is_total(total, quorum.round, partial_sums) }
  } by {
    weights = weights_of(quorum.round)
    prove every at, value in total { value == column_of(weights, partial_sums, at).sum() } by {
      column = column_of(weights, partial_sums, at)
      replies_count_partitions(quorum.replies, factors, weights, partial_sums, at)
      counted_once(counts_of(quorum.replies, factors, column.size), column)
      totals_never_wrap(quorum.round, partial_sums, at, value)
    }

    columns_make_total(total, quorum.round, partial_sums)
  }
}

spec fn weights_of(round: Round) -> [Int] {
  range_list(0, round.workers()).map(partition => round.weight(partition))
}

// One item of each partial sum, times its weight.
spec fn column_of(weights: [Int], partial_sums: [List<Int>], at: Int) -> [Int] {
  require weights.size == partial_sums.size

  range_list(0, weights.size)
    .map(partition => weights[partition] * item(partial_sums, partition, at))
}

proof fn columns_make_total(total: [Int], round: Round, partial_sums: [List<Int>]) {
  require partial_sums.size == round.workers()
  require every values in partial_sums { values.size == total.size }
  require every at, value in total {
    value == column_of(weights_of(round), partial_sums, at).sum()
  }

  claim is_total(total, round, partial_sums)

  if round.weights is some(given) {
    prove weights_of(round) == given
    prove every at, value in total {
      value == range_list(0, given.size)
        .sum(partition => given[partition] * partial_sums[partition][at])
    }
  } else {
    prove every at, value in total { value == partial_sums.sum(values => values[at]) } by {
      prove column_of(weights_of(round), partial_sums, at) == partial_sums.map(values => values[at])
    }
  }
}

spec fn dot(counts: [Int], column: [Int]) -> Int {
  require counts.size == column.size

  range_list(0, column.size).sum(partition => counts[partition] * column[partition])
}

spec fn multiples_of(shares: [Share], partitions: Int) -> [Int] {
  range_list(0, partitions).map(partition => multiple_of(partition, shares))
}

spec fn counts_of(replies: [Reply], factors: [Factor], partitions: Int) -> [Int] {
  require replies.size == factors.size

  range_list(0, partitions).map(partition => {
    times_counted(
      partition,
      replies.map(reply => reply.shares[..]),
      factors.map(factor => factor.multiplier),
    )
  })
}

proof fn shares_count_partitions(
  shares: [Share],
  inputs: [List<Int>],
  weights: [Int],
  partial_sums: [List<Int>],
  at: Int,
) {
  require inputs.size == shares.size, weights.size == partial_sums.size
  require every step, share in shares {
    0 <= share.partition < partial_sums.size
      and inputs[step] == partial_sums[share.partition]
      and share.weight == weights[share.partition]
  }

  decreases shares.size
  claim congruent(
    coded_item(shares, inputs, at),
    dot(multiples_of(shares, partial_sums.size), column_of(weights, partial_sums, at)),
  )

  if shares.last() is some(share) {
    rest = shares[..shares.size - 1]
    shares_count_partitions(rest, inputs[..rest.size], weights, partial_sums, at)
    (value, column) = (item(inputs, rest.size, at), column_of(weights, partial_sums, at))
    prove coded_item(shares, inputs, at)
      == coded_item(rest, inputs[..rest.size], at) + share.multiplier() * value
    prove column[share.partition] == share.weight * value
    multiplier_has_weight(share, value, column[share.partition])
    one_count_grows(
      multiples_of(rest, partial_sums.size),
      multiples_of(shares, partial_sums.size),
      column,
      share.partition,
      share.coefficient,
    )
  }
}

proof fn multiplier_has_weight(share: Share, value: Int, weighted_value: Int) {
  require weighted_value == share.weight * value
  claim congruent(share.multiplier() * value, share.coefficient * weighted_value)
}

proof fn one_count_grows(before: [Int], after: [Int], column: [Int], which: Int, amount: Int) {
  require 0 <= which < column.size, column.size == before.size == after.size
  require every partition, count in after {
    count == before[partition] + if partition == which { amount } else { 0 }
  }

  claim dot(after, column) == dot(before, column) + amount * column[which]

  sum_differs_at(
    range_list(0, column.size),
    which,
    partition => after[partition] * column[partition],
    partition => before[partition] * column[partition],
  )
}

proof fn replies_count_partitions(
  replies: [Reply],
  factors: [Factor],
  weights: [Int],
  partial_sums: [List<Int>],
  at: Int,
) {
  require replies.size == factors.size, weights.size == partial_sums.size
  require every reply in replies {
    reply.is_made_from(partial_sums)
      and 0 <= at < reply.values.size
      and every share in reply.shares { share.weight == weights[share.partition] }
  }

  decreases replies.size
  claim congruent(
    scaled_sum(replies, factors, at),
    dot(counts_of(replies, factors, partial_sums.size), column_of(weights, partial_sums, at)),
  )

  if replies.last() is some(reply) {
    (last, size) = (replies.size - 1, partial_sums.size)
    replies_count_partitions(replies[..last], factors[..last], weights, partial_sums, at)
    shares_count_partitions(reply.shares, reply.inputs, weights, partial_sums, at)
    field.congruent_multiples(
      reply.values[at],
      dot(multiples_of(reply.shares, size), column_of(weights, partial_sums, at)),
      factors[last].multiplier,
    )
    one_more_reply(replies, factors, size)
    counts_add(
      counts_of(replies[..last], factors[..last], size),
      factors[last].multiplier,
      multiples_of(reply.shares, size),
      counts_of(replies, factors, size),
      column_of(weights, partial_sums, at),
    )
  }
}

proof fn one_more_reply(replies: [Reply], factors: [Factor], partitions: Int) {
  require 0 < replies.size == factors.size

  spec last = replies.size - 1
  claim every partition in 0..partitions {
    counts_of(replies, factors, partitions)[partition]
      == counts_of(replies[..last], factors[..last], partitions)[partition]
        + factors[last].multiplier * multiples_of(replies[last].shares, partitions)[partition]
  }
}

proof fn counts_add(before: [Int], scale: Int, more: [Int], after: [Int], column: [Int]) {
  require before.size == more.size == after.size == column.size
  require every partition, count in after { count == before[partition] + scale * more[partition] }
  decreases column.size
  claim dot(after, column) == dot(before, column) + scale * dot(more, column)

  if column.size > 0 {
    last = column.size - 1
    counts_add(before[..last], scale, more[..last], after[..last], column[..last])
    dot_of_last(before, column)
  }
}

proof fn dot_of_last(counts: [Int], column: [Int]) {
  require 0 < counts.size == column.size

  spec last = column.size - 1
  claim dot(counts, column) == dot(counts[..last], column[..last]) + counts[last] * column[last]
}

proof fn counted_once(counts: [Int], column: [Int]) {
  require counts.size == column.size, every count in counts { congruent(count, 1) }
  decreases column.size
  claim congruent(dot(counts, column), column.sum())

  if column.size > 0 {
    last = column.size - 1
    counted_once(counts[..last], column[..last])
    field.congruent_multiples(counts[last], 1, column[last])
  }
}

// Under any plan and weights that were accepted, a sum that's right in the field is right as an
// integer.
pub proof fn totals_never_wrap(
  round: Round,
  partial_sums: [List<Int>],
  at: Int,
  decoded: field.Residue,
) {
  require partial_sums.size == round.workers(), 0 <= at < round.vector_size()
  require every partition, values in partial_sums { round.allows(partition, values) }

  spec column = column_of(weights_of(round), partial_sums, at)

  require (column.sum() - decoded) % field.prime == 0

  claim decoded == column.sum()

  (weights, bounds) = (weights_of(round), round.plan.config.partition_bounds)
  reaches = range_list(0, bounds.size)
    .map(partition => max(weights[partition], -weights[partition]) * bounds[partition])

  sum_is_within_bounds(column, reaches)
  if round.weights is some(given) {
    prove weights == given
    prove reaches.sum() == weighted_reach(given, bounds)
  } else {
    prove reaches == bounds
  }
}

proof fn sum_is_within_bounds(values: [Int], bounds: [Int]) {
  require values.size == bounds.size
  require every at, bound in bounds { -bound <= values[at] <= bound }

  claim -bounds.sum() <= values.sum() <= bounds.sum()
}
