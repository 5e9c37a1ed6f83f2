// A worker's side of a round: which partitions it has, and the reply that it makes from them.

part proofs/round

import tasks
import ./coding/combine { Bound, BrokenBound, Factor, Fingerprinted, Term }
import ./coding/field { congruent }
import ./coding/fingerprint
import ./coding/scheme { Scheme, Share }
import ./loss { Fault }
import ./plan { Plan, are_workable_weights }

// Nothing waits on `run`. It's a key that no other coordinator has, so that a reply that's left
// over from one fit can't pass for the round of the same number in the next.
pub data RoundId { run: tasks.Notify, number: Int }

// A round's assignments and weights. It's cheap to copy, so give one to each worker.
pub type Round {
  pub readonly id: RoundId,
  pub readonly overlap: Size,
  internal readonly plan: Frozen<Plan>,
  // One for each partition. If there are none, each is 1.
  internal readonly weights: Frozen<List<Int>>?,
}
  claim @plan.config.min_overlap <= @overlap < min(@plan.config.work_budget, @plan.workers())
  claim @weights is not some(given) or are_workable_weights(given, @plan.config.partition_bounds)

// One worker's coded combination of its partial sums. It's unique so that it's never copied.
pub unique type Reply {
  pub readonly round: RoundId,
  pub readonly worker: Int,
  internal readonly scheme: Scheme,
  internal readonly shares: List<Share>,
  internal readonly values: List<Int>,
  internal readonly bound: Bound,
  // One for each share if the round compares its holders, and otherwise none.
  internal readonly fingerprints: List<u64>,
  // The partial sums that it was made from, one for each share.
  internal readonly inputs: ProofOnly<List<List<Int>>>,
}
  claim @scheme.are_shares_of(@worker, @shares)
  claim is_combination(@values, @bound, @shares, @inputs)
  claim @fingerprints.size <= @inputs.size and are_fingerprints_of(@fingerprints, @inputs)

spec fn are_fingerprints_of(fingerprints: [u64], inputs: [List<Int>]) -> Bool {
  every step in 0..min(fingerprints.size, inputs.size) {
    fingerprints[step] == fingerprint.of(inputs[step], 0)
  }
}

// Whether each value is within the bound, and is in the field what the shares make of the inputs.
internal spec fn is_combination(
  values: [Int],
  bound: Int,
  shares: [Share],
  inputs: [List<Int>],
) -> Bool {
  inputs.size == shares.size and every at, value in values {
    -bound <= value <= bound and congruent(value, coded_item(shares, inputs, at))
  }
}

internal spec fn coded_item(shares: [Share], inputs: [List<Int>], at: Int) -> Int {
  range_list(0, shares.size).sum(step => shares[step].multiplier() * item(inputs, step, at))
}

internal spec fn item(vectors: [List<Int>], which: Int, at: Int) -> Int {
  if 0 <= which < vectors.size { vectors[which].get(at) else 0 } else { 0 }
}

// Whether each of its inputs was that partition's partial sum.
pub spec fn Reply.is_made_from(self, partial_sums: [List<Int>]) -> Bool {
  every step, share in @shares {
    0 <= share.partition < partial_sums.size and @inputs[step] == partial_sums[share.partition]
  }
}

internal fn Reply.into_values(take self) -> List<Int> { take @values }

pub type BadPartialSum =
  | wrong_size(partition: Int, size: Int)
  | out_of_bounds(partition: Int, index: Int, value: Int)

BadPartialSum is Shown {
  fn text(self) -> Text {
    match self {
      :wrong_size(partition, size) =>
        "partition {partition} has {size} items, which isn't vector_size"
      :out_of_bounds(partition, index, value) =>
        "item {index} of partition {partition} is {value}, which is beyond its declared bound"
    }
  }
}

// The fault to report for a worker whose partial sum this was.
pub fn BadPartialSum.as_fault(self, worker: Int) -> Fault {
  claim result.worker == worker

  match self {
    :wrong_size(partition, _) => Fault { worker, partition, reason: :failed("{self}") }
    :out_of_bounds(partition, index, value) => Fault {
      worker,
      partition,
      reason: :out_of_bounds(index, value),
    }
  }
}

internal fn Round.new(
  id: RoundId,
  overlap: Size,
  take plan: Frozen<Plan>,
  take weights: Frozen<List<Int>>? = none,
) -> Round {
  proved require plan.config.min_overlap <= overlap <= plan.max_overlap()
  proved require weights is not some(given)
    or are_workable_weights(given, plan.config.partition_bounds)

  Round { id, overlap, plan, weights }
}

// The partitions whose partial sums this worker has to compute.
pub fn Round.partitions(self, worker: Int) -> List<Int> {
  require 0 <= worker < @workers()
  claim result.size == @overlap + 1 and result.size <= @plan.config.work_budget
  claim result.all_distinct(partition => partition)
  claim every partition in result { 0 <= partition < @workers() }
  claim every partition in 0..@workers() {
    result.has(partition) == @scheme().holds(worker, partition)
  }

  @scheme().partitions(worker)
}

pub fn Round.workers(self) -> Size { @plan.workers() }

pub fn Round.vector_size(self) -> Size { @plan.config.vector_size }

internal fn Round.scheme(self) -> Scheme { Scheme { workers: @workers(), overlap: @overlap } }

internal fn Round.weight(self, partition: Int) -> Int {
  require 0 <= partition < @workers()

  if @weights is some(given) { given[partition] } else { 1 }
}

// The code's shares for a worker, with this round's weights.
fn Round.shares(self, worker: Int) -> List<Share> {
  require 0 <= worker < @workers()
  claim @scheme().are_shares_of(worker, result) and @has_weights_of(result)

  var shares = @scheme().shares(worker)
  for edit share in shares { share.weight = @weight(share.partition) }
  shares
}

internal fn Round.has_weights_of(self, shares: [Share]) -> Bool {
  shares.all(
    share => 0 <= share.partition < @workers() and share.weight == @weight(share.partition)
  )
}

// How many fingerprints a reply carries. With no overlap there's nothing to compare.
internal fn Round.fingerprint_count(self) -> Size {
  if @plan.config.compare_holders and @overlap > 0 { @overlap + 1 } else { 0 }
}

// Whether these values have the size and the bound that were declared for a partition.
pub spec fn Round.allows(self, partition: Int, values: [Int]) -> Bool {
  bound = @plan.config.partition_bounds.get(partition) else return false
  values.size == @vector_size() and every value in values { -bound <= value <= bound }
}

// Makes a worker's reply from the partial sums of `partitions(worker)`, given in that order.
// They're unweighted, since this applies the round's weights.
pub fn Round.encode(self, worker: Int, partial_sums: [[Int]]) -> Reply fails BadPartialSum {
  require 0 <= worker < @workers(), partial_sums.size == @overlap + 1
  claim never panics
  claim if succeeds { result.round == @id and result.worker == worker }
  claim if succeeds {
    result.scheme == @scheme()
      and result.values.size == @vector_size()
      and result.fingerprints.size == @fingerprint_count()
      and @has_weights_of(result.shares)
  }

  claim succeeds
    == every step, partition in @partitions(worker) { @allows(partition, partial_sums[step]) }
  claim if succeeds {
    result.inputs == partial_sums
      and result.shares.map(share => share.partition) == @partitions(worker)
  }

  shares = @shares(worker)
  var terms = List<Term>()
  for at, values in partial_sums {
    invariant terms.size == at
    invariant every step, term in terms {
      term.values == partial_sums[step]
        and term.values.size == @vector_size()
        and term.factor == @factor(shares[step])
    }

    partition = shares[at].partition
    if values.size != @plan.config.vector_size { fail :wrong_size(partition, values.size) }
    terms.push(Term { values, factor: @factor(shares[at]) })
  }

  var values = List.filled(@plan.config.vector_size, 0)
  var fingerprints = List.filled(@fingerprint_count(), u64(0))
  bound = combine.combine(edit values, none, terms, edit fingerprints) catch _ {
    fail find_broken_bound(shares, terms)
  }

  prove every at, value in values { congruent(value, coded_item(shares, partial_sums, at)) } by {
    terms_are_shares(terms, shares, partial_sums, at)
  }

  Reply {
    round: @id,
    worker,
    scheme: @scheme(),
    shares,
    values,
    bound,
    fingerprints,
    inputs: proof_only(partial_sums),
  }
}

fn Round.factor(self, share: Share) -> Factor {
  Factor { multiplier: share.multiplier(), bound: @plan.config.partition_bounds[share.partition] }
}

// Combining stops at any value that's out of bounds, so this goes back for the first one.
fn find_broken_bound(shares: [Share], terms: [Term]) -> BadPartialSum {
  for at, term in terms {
    if broken_bound(shares[at].partition, term.values, term.factor.bound) is some(bad) {
      return bad
    }
  }

  panic("combine only fails if a value is out of bounds")
}

fn broken_bound(partition: Int, values: [Int], bound: Bound) -> BadPartialSum? {
  index = try values.find_where(value => value < -bound or value > bound)
  :out_of_bounds(partition, index, values[index])
}

// Makes a worker's replies one partial sum at a time, so that it needs only two vectors whatever
// the overlap. The first partial sum is computed where the reply will be, and each of the others is
// computed in `spare` and then moved into it.
internal unique type Encoder {
  internal readonly worker: Int,
  // The round whose reply is being made.
  internal readonly round: Round? = none,
  internal readonly shares: List<Share> = [],
  // How many of the shares are in `values`.
  done: Size = 0,
  values: List<Int> = [],
  bound: Bound = 0,
  fingerprints: List<u64> = [],
  // It's all zeros between partial sums, and empty until one needs it.
  spare: List<Int> = [],
  // The partial sums that are done.
  internal readonly inputs: ProofOnly<List<List<Int>>> = proof_only([]),
}

internal spec fn is_zeros(values: [Int]) -> Bool {
  every value in values { value == 0 }
}

// It's between replies, and has kept nothing from the earlier ones.
internal spec fn Encoder.is_idle(self) -> Bool {
  @round is none and is_zeros(@values) and is_zeros(@spare)
}

// It's partway through its reply to this round, whatever its buffer holds.
internal spec fn Encoder.is_making(self, round: Round) -> Bool {
  identical(@round, some(round))
    and @done <= @shares.size == round.overlap + 1
    and @values.size == round.vector_size()
    and (round.overlap == 0 or @spare.size == round.vector_size())
    and ((@done > 0 and round.overlap > 0) or is_zeros(@spare))
    and round.scheme().are_shares_of(@worker, @shares)
    and round.has_weights_of(@shares)
    and @inputs.size == @done
    and @fingerprints.size == round.fingerprint_count()
}

// Its values are what it should have made of the partial sums that are done. The first of them gets
// its factor and its fingerprint, and has its bound tested, when the second is added.
internal spec fn Encoder.has_inputs(self, round: Round) -> Bool {
  require @is_making(round)

  if @done == 0 { return true }
  if @done == 1 and round.overlap > 0 { return @values == @inputs[0] }
  is_combination(@values, @bound, @shares[..@done], @inputs)
    and are_fingerprints_of(@fingerprints, @inputs)
    and every step, input in @inputs { round.allows(@shares[step].partition, input) }
}

internal fn Encoder.new(worker: Int) -> Encoder {
  claim result.is_idle() and result.worker == worker

  Encoder { worker }
}

internal fn Encoder.begin(edit self, round: Round) {
  proved require @is_idle()
  claim @partitions_left() == round.overlap + 1 <= round.plan.config.work_budget
  claim @is_making(round) and is_zeros(@buffer()) and @worker == old @worker and @inputs.is_empty()

  @prepare(round)
  @round = round
  @shares = round.shares(@worker)
  @fingerprints = List.filled(round.fingerprint_count(), u64(0))
  @done = 0
  @inputs = proof_only([])
  if round.overlap > 0 and @spare.size != round.vector_size() {
    @spare = List.filled(round.vector_size(), 0)
  }
}

// Clears the memory for the next reply, if that hasn't been done.
internal fn Encoder.prepare(edit self, round: Round) {
  proved require @is_idle()
  claim @is_idle() and @values.size == round.vector_size() and @worker == old @worker

  if @values.size != round.vector_size() { @values = List.filled(round.vector_size(), 0) }
}

internal fn Encoder.partitions_left(self) -> Int { @shares.size - @done }

internal fn Encoder.next_partition(self) -> Int { @shares[@done].partition }

// Where the next partial sum goes. It starts as zeros.
internal fn Encoder.buffer(self) -> edit [Int] {
  if @done == 0 { @values[..] } else { @spare[..] }
}

// Where the partial sum that's in the buffer comes in its reply. Each is read just once, to be
// tested against its bound, fingerprinted and multiplied.
type Turn =
  | only    // It's read where it lies.
  | first   // It's left unread, since reading it with the second saves a pass over the values.
  | second  // It's read along with the first.
  | later   // It's read as it's added to those before it.

fn Encoder.turn(self) -> Turn {
  match @done {
    0 => if @shares.size == 1 { :only } else { :first }
    1 => :second
    else => :later
  }
}

// Takes in the partial sum that's in the buffer. After a failure, the reply has to be abandoned.
internal fn Encoder.accept(edit self) fails BadPartialSum {
  proved require @round is some(begun) and @is_making(begun) and @has_inputs(begun)
  proved require @partitions_left() > 0
  claim old @round is some(begun) and @is_making(begun) and @worker == old @worker
  claim @partitions_left() == old @partitions_left() - if succeeds { 1 } else { 0 }
  claim if succeeds and @round is some(begun) {
    is_zeros(@buffer()) and @has_inputs(begun) and @inputs == old @inputs + [(old self).buffer()]
  }

  // It only fails if the caller's bounds were broken.
  claim if fails and @round is some(begun) {
    any step, input in old @inputs + [(old self).buffer()] {
      not begun.allows(@shares[step].partition, input)
    }
  }

  round = @round else panic("a reply has been begun")
  spec input = @buffer()

  first = round.factor(@shares[0])
  {
    match @turn() {
      :only => @bound = combine.combine(edit @values, first, [], edit @fingerprints)
      :first => {}
      :second => @absorb_spare(round, first, :both)
      :later => @absorb_spare(round, Factor { multiplier: 1, bound: @bound }, :just_values)
    }
  } catch broken {
    share = @shares[if broken.is_in_term { @done } else { 0 }]
    fail :out_of_bounds(share.partition, broken.index, broken.value)
  }

  proof if @turn() is not :first {
    prove every at, value in @values {
      congruent(value, coded_item(@shares[..@done + 1], @inputs + [input], at))
    } by {
      one_more_share(@shares, @inputs, input, at)
    }
  }

  @inputs = proof_only(@inputs + [input])
  @done += 1
}

// Multiplies the values by `own`, and moves the partial sum that's in `spare` into them. The
// fingerprints of the `unread` vectors are taken on the way, if the round compares its holders.
fn Encoder.absorb_spare(edit self, round: Round, own: Factor, unread: Fingerprinted)
    fails BrokenBound {
  wanted = if @fingerprints.is_empty() { Fingerprinted.neither } else { unread }
  factor = round.factor(@shares[@done])
  absorbed = combine.absorb(edit @values, own, edit @spare, factor, wanted)
  @bound = absorbed.bound
  if absorbed.of_sum is some(found) { @fingerprints[0] = found }
  if absorbed.of_values is some(found) { @fingerprints[@done] = found }
}

// Tests the partial sums that haven't been read yet, for a reply that's about to be abandoned.
internal fn Encoder.untested_broken_bound(self) -> BadPartialSum? {
  round = @round else panic("a reply has been begun")
  (first, last) = (@shares[0], @shares[@done])
  if @turn() is :second
      and broken_bound(first.partition, @values, round.factor(first).bound) is some(bad) {
    return bad
  }

  broken_bound(last.partition, @buffer(), round.factor(last).bound)
}

// Drops the reply, with a partial sum in the buffer. Returns how many partial sums were computed.
internal fn Encoder.abandon(edit self) -> Int {
  proved require @round is some(begun) and @is_making(begun)
  claim @is_idle() and @worker == old @worker

  if @done > 0 { @spare.fill(0) }
  @round = none
  @values = []
  @done + 1
}

internal fn Encoder.finish(edit self) -> Reply {
  require @partitions_left() == 0
  proved require @round is some(begun) and @is_making(begun) and @has_inputs(begun)
  proved require is_zeros(@buffer())
  claim old @round is some(begun) and result.round == begun.id and result.worker == old @worker
  claim result.inputs == old @inputs and result.shares == old @shares
  claim old @round is some(begun)
    and result.scheme == begun.scheme()
    and result.values.size == begun.vector_size()
    and result.fingerprints.size == begun.fingerprint_count()
    and begun.has_weights_of(result.shares)
    and every step, input in result.inputs { begun.allows(result.shares[step].partition, input) }
  claim @is_idle() and @worker == old @worker

  round = @round.take() else panic("a reply has been begun")
  shares = replace(edit @shares, [])
  Reply {
    round: round.id,
    worker: @worker,
    scheme: round.scheme(),
    shares,
    values: replace(edit @values, []),
    bound: @bound,
    fingerprints: replace(edit @fingerprints, []),
    inputs: @inputs,
  }
}
