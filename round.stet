// A worker's side of a round: which partitions it has, and the reply that it makes from them.
import tasks
import ./coding/combine { Bound, Factor, Term }
import ./coding/scheme { Scheme, Share }
import ./plan { Plan }

// Nothing waits on `run`. It's a key that no other coordinator has, so that a reply that's left
// over from one fit can't pass for the round of the same number in the next.
pub data RoundId { run: tasks.Notify, number: Int }

// A round's assignments. It's cheap to copy, so give one to each worker.
pub type Round {
  pub readonly id: RoundId,
  pub readonly overlap: Size,
  internal readonly plan: Frozen<Plan>,
}
  claim @plan.config.min_overlap <= @overlap < min(@plan.config.work_budget, @plan.workers())

// One worker's coded combination of its partial sums. It's unique so that it's never copied.
pub unique type Reply {
  pub readonly round: RoundId,
  pub readonly worker: Int,
  internal readonly shares: List<Share>,
  internal readonly values: List<Int>,
  internal readonly bound: Bound,
}

internal fn Reply.into_values(take self) -> List<Int> { take @values }

pub type BadPartialSum =
  | wrong_size(partition: Int, size: Int)
  | out_of_bounds(partition: Int, index: Int, value: Int)

BadPartialSum is Shown {
  fn text(self) -> Text {
    match self {
      :wrong_size(partition, size) =>
        "partition {partition} has {size} items, which isn't vector_size"
      :out_of_bounds(partition, index, value) =>
        "item {index} of partition {partition} is {value}, which is beyond its declared bound"
    }
  }
}

internal fn Round.new(id: RoundId, overlap: Size, take plan: Frozen<Plan>) -> Round {
  proved require plan.config.min_overlap <= overlap <= plan.max_overlap()

  Round { id, overlap, plan }
}

// The partitions whose partial sums this worker has to compute.
pub fn Round.partitions(self, worker: Int) -> List<Int> {
  require 0 <= worker < @workers()
  claim result.size == @overlap + 1 and result.size <= @plan.config.work_budget
  claim result.all_distinct(partition => partition)
  claim every partition in result { 0 <= partition < @workers() }
  claim every partition in 0..@workers() {
    result.has(partition) == @scheme().holds(worker, partition)
  }

  @scheme().partitions(worker)
}

pub fn Round.workers(self) -> Size { @plan.workers() }

pub fn Round.vector_size(self) -> Size { @plan.config.vector_size }

internal fn Round.scheme(self) -> Scheme { Scheme { workers: @workers(), overlap: @overlap } }

// Makes a worker's reply from the partial sums of `partitions(worker)`, given in that order.
pub fn Round.encode(self, worker: Int, partial_sums: [[Int]]) -> Reply fails BadPartialSum {
  require 0 <= worker < @workers(), partial_sums.size == @overlap + 1
  claim if succeeds { result.round == @id and result.worker == worker }

  shares = @scheme().shares(worker)
  var terms = List<Term>()
  for at, values in partial_sums {
    partition = shares[at].partition
    if values.size != @plan.config.vector_size { fail :wrong_size(partition, values.size) }
    terms.push(Term { values, factor: @factor(shares[at]) })
  }

  var values = List.filled(@plan.config.vector_size, 0)
  bound = combine.combine(edit values, none, terms) catch _ {
    fail find_broken_bound(shares, terms)
  }

  Reply { round: @id, worker, shares, values, bound }
}

fn Round.factor(self, share: Share) -> Factor {
  Factor { weight: share.coefficient, bound: @plan.config.partition_bounds[share.partition] }
}

// Combining stops at any value that's out of bounds, so this goes back for the first one.
fn find_broken_bound(shares: [Share], terms: [Term]) -> BadPartialSum {
  for at, term in terms {
    bound = term.factor.bound
    if term.values.find_where(value => value < -bound or value > bound) is some(index) {
      return :out_of_bounds(shares[at].partition, index, term.values[index])
    }
  }

  panic("combine only fails if a value is out of bounds")
}

// Makes a worker's replies one partial sum at a time, so that it needs only two vectors whatever
// the overlap. The first partial sum is computed where the reply will be, and each of the others is
// computed in `spare` and then moved into it.
internal unique type Encoder {
  internal readonly worker: Int,
  // The round whose reply is being made.
  internal readonly round: Round? = none,
  shares: List<Share> = [],
  // How many of the shares are in `values`.
  done: Size = 0,
  values: List<Int> = [],
  bound: Bound = 0,
  // It's all zeros between partial sums, and empty until one needs it.
  spare: List<Int> = [],
}

internal spec fn is_zeros(values: [Int]) -> Bool {
  every value in values { value == 0 }
}

// It's between replies, and has kept nothing from the earlier ones.
internal spec fn Encoder.is_idle(self) -> Bool {
  @round is none and is_zeros(@values) and is_zeros(@spare)
}

// It's partway through its reply to this round, whatever its buffer holds.
internal spec fn Encoder.is_making(self, round: Round) -> Bool {
  identical(@round, some(round))
    and @done <= @shares.size == round.overlap + 1
    and @values.size == round.vector_size()
    and (round.overlap == 0 or @spare.size == round.vector_size())
    and ((@done > 0 and round.overlap > 0) or is_zeros(@spare))
}

internal fn Encoder.new(worker: Int) -> Encoder {
  claim result.is_idle() and result.worker == worker

  Encoder { worker }
}

internal fn Encoder.begin(edit self, round: Round) {
  proved require @is_idle()
  claim @partitions_left() == round.overlap + 1 <= round.plan.config.work_budget
  claim @is_making(round) and is_zeros(@buffer()) and @worker == old @worker

  @prepare(round)
  @round = round
  @shares = round.scheme().shares(@worker)
  @done = 0
  if round.overlap > 0 and @spare.size != round.vector_size() {
    @spare = List.filled(round.vector_size(), 0)
  }
}

// Clears the memory for the next reply, if that hasn't been done.
internal fn Encoder.prepare(edit self, round: Round) {
  proved require @is_idle()
  claim @is_idle() and @values.size == round.vector_size() and @worker == old @worker

  if @values.size != round.vector_size() { @values = List.filled(round.vector_size(), 0) }
}

internal fn Encoder.partitions_left(self) -> Int { @shares.size - @done }

internal fn Encoder.next_partition(self) -> Int { @shares[@done].partition }

// Where the next partial sum goes. It starts as zeros.
internal fn Encoder.buffer(self) -> edit [Int] {
  if @done == 0 { @values[..] } else { @spare[..] }
}

// Takes in the partial sum that's in the buffer. After a failure, the reply has to be abandoned.
internal fn Encoder.accept(edit self) fails BadPartialSum {
  proved require @round is some(begun) and @is_making(begun), @partitions_left() > 0
  claim old @round is some(begun) and @is_making(begun) and @worker == old @worker
  claim @partitions_left() == old @partitions_left() - if succeeds { 1 } else { 0 }
  claim if succeeds { is_zeros(@buffer()) }

  round = @round else panic("a reply has been begun")

  // The first partial sum gets its weight when the second is added, if there is one.
  first = round.factor(@shares[0])
  {
    if @shares.size == 1 {
      @bound = combine.combine(edit @values, first, [])
    } else if @done > 0 {
      own = if @done == 1 { first } else { Factor { weight: 1, bound: @bound } }
      @bound = combine.absorb(edit @values, own, edit @spare, round.factor(@shares[@done]))
    }
  } catch broken {
    share = @shares[if broken.is_in_term { @done } else { 0 }]
    fail :out_of_bounds(share.partition, broken.index, broken.value)
  }

  @done += 1
}

// Drops the reply, with a partial sum in the buffer. Returns how many partial sums were computed.
internal fn Encoder.abandon(edit self) -> Int {
  proved require @round is some(begun) and @is_making(begun)
  claim @is_idle() and @worker == old @worker

  if @done > 0 { @spare.fill(0) }
  @round = none
  @values = []
  @done + 1
}

internal fn Encoder.finish(edit self) -> Reply {
  require @partitions_left() == 0
  proved require @round is some(begun) and @is_making(begun), is_zeros(@buffer())
  claim old @round is some(begun) and result.round == begun.id and result.worker == old @worker
  claim @is_idle() and @worker == old @worker

  round = @round.take() else panic("a reply has been begun")
  shares = replace(edit @shares, [])
  Reply {
    round: round.id,
    worker: @worker,
    shares,
    values: replace(edit @values, []),
    bound: @bound,
  }
}
