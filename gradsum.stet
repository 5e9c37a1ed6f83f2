// Adds up vectors from several workers exactly, without waiting for the slowest of them.
//
// This module is for callers who run their own workers:
// 1. `Coordinator.begin_round` returns a Round, which every worker is given. To weight its
//    partitions, call `begin_weighted_round` instead.
// 2. A worker computes a partial sum for each of `Round.partitions`, and calls `Round.encode`.
// 3. `Coordinator.receive` takes the replies, and returns a Quorum once it has enough, unless
//    `compare_holders` is on and they disagree.
// 4. `Quorum.total` is the sum over all the partitions.
//
// A worker that can't reply is reported by `Coordinator.report_fault`. README.md says which times
// to report, so that the overlap is chosen well.

pub module

import tasks
import ./coding/field
import ./delays { Delays }
import ./ending { Ending }
import ./holders { is_disputed }
import ./loss { are_in_worker_order }
import ./plan { Plan, are_workable_weights }
import ./quorum { all_belong_to, are_among_missing }
import ./retries { Retries }
import ./round

pub type History = plan.History

// The most that a Config's bounds may add up to, alone or times the magnitudes of a round's
// weights. It's 2^60 - 1.
pub const max_total = field.max_magnitude

pub type Config = plan.Config
pub type BadConfig = plan.BadConfig
pub type BadWeights = plan.BadWeights
pub type Round = round.Round
pub type RoundId = round.RoundId
pub type Reply = round.Reply
pub type BadPartialSum = round.BadPartialSum
pub type Quorum = quorum.Quorum
pub type Fault = loss.Fault
pub type FaultReason = loss.FaultReason
pub type Loss = loss.Loss

// Opens rounds one after another, and sorts the replies that come back. It's unique, since a copy
// would hand out the same round ids as the original.
pub unique type Coordinator {
  internal readonly plan: Frozen<Plan>,
  delays: Delays,
  retries: Retries,
  internal readonly latest: RoundId,
  internal readonly open: Round? = none,
  internal readonly replies: List<Reply> = [],
  internal readonly faults: List<Fault> = [],
  // For each worker, whether it has replied to the open round or faulted in it.
  has_answered: List<Bool>,
}
  claim if @open is some(round) {
    round.id == @latest
      and identical(round.plan, @plan)
      and all_belong_to(@replies, round)
      and @replies.size < round.workers() - round.overlap
      and @faults.size <= round.overlap
      and are_in_worker_order(@faults)
      and are_among_missing(@faults, @replies)
      and every worker, is_in in @has_answered { is_in == is_among(worker, @replies, @faults) }
  } else {
    @replies.is_empty() and @faults.is_empty()
  }

internal spec fn is_among(worker: Int, replies: [Reply], faults: [Fault]) -> Bool {
  (any reply in replies { reply.worker == worker })
    or any fault in faults { fault.worker == worker }
}

// What became of a reply or a fault.
pub type Receipt =
  | kept  // The round needs more.
  | complete(Quorum)  // It was the last that the round needed, and the round is now over.
  | lost(Loss)  // The round is now over, and has no total.
  | late  // Its round is over, or is another coordinator's. It has been dropped.
  | duplicate  // Its worker had already replied or faulted in this round. It has been dropped.

pub fn Coordinator.new(take config: Config) -> Coordinator fails BadConfig uses tasks {
  claim succeeds == plan.is_workable(old config)
  claim if succeeds { result.plan.config == old config }

  checked = Plan.new(config)
  Coordinator {
    delays: Delays.new(checked.workers(), checked.rounds_to_remember()),
    retries: Retries.new(checked.max_overlap(), checked.config.history),
    has_answered: List.filled(checked.workers(), false),
    plan: Frozen.of(checked),
    latest: RoundId { run: tasks.Notify.new(), number: 0 },
  }
}

pub fn Coordinator.workers(self) -> Size { @plan.workers() }

internal fn Coordinator.tracks_delays(self) -> Bool { @delays.are_tracked() }

// Opens the next round, with an overlap that suits the recent delays. If the last one is still
// open, it's given up, and its replies are dropped.
pub fn Coordinator.begin_round(edit self, now: MonotonicTime) -> Round {
  claim @has_begun(result, old self) and result.weights is none

  @open_round(now, none)
}

// Like `begin_round`, but the total is the sum of each partition's partial sum times its weight. If
// the weights are refused, nothing changes, and a round that's open stays open.
pub fn Coordinator.begin_weighted_round(edit self, now: MonotonicTime, weights: [Int]) -> Round
    fails BadWeights {
  claim succeeds == are_workable_weights(weights, old @plan.config.partition_bounds)
  claim if succeeds {
    @has_begun(result, old self) and result.weights is some(given) and given == weights
  } else {
    identical(self, old self)
  }

  @plan.check_weights(weights)
  @open_round(now, Frozen.of(copy weights))
}

// Whether this round has just been opened, as the next after those of `before`.
spec fn Coordinator.has_begun(self, round: Round, before: Coordinator) -> Bool {
  @plan.config.min_overlap <= round.overlap < @plan.config.work_budget
    and identical(round.plan, before.plan)
    and identical(@plan, before.plan)
    and round.id.run == before.latest.run
    and round.id.number == before.latest.number + 1
    and identical(@open, some(round))
    and @replies.is_empty()
    and @faults.is_empty()
}

fn Coordinator.open_round(
  edit self,
  now: MonotonicTime,
  take weights: Frozen<List<Int>>?,
) -> Round {
  proved require weights is not some(given)
    or are_workable_weights(given, @plan.config.partition_bounds)
  claim @has_begun(result, old self) and identical(result.weights, old weights)

  @give_up(@latest, now)
  @latest.number += 1
  overlap = @choose_overlap()
  @delays.begin_round(@latest.number, overlap, now)

  round = Round.new(@latest, overlap, @plan, weights)
  @open = round
  @has_answered.fill(false)
  @replies.reserve(@workers() - overlap)
  round
}

// The delays choose the latest round's overlap, unless timeouts call for a particular one.
fn Coordinator.choose_overlap(self) -> Size {
  claim @plan.config.min_overlap <= result <= @plan.max_overlap()

  (lowest, highest) = (@plan.config.min_overlap, @plan.max_overlap())
  match @retries.overlap_needed(@latest.number, @delays) {
    some(needed) => needed.clamp(lowest, highest)
    none => @delays.choose_overlap(lowest, highest)
  }
}

// Every round ends here. Returns the round, and the replies and faults that it had.
fn Coordinator.end_round(edit self, ending: Ending) -> (Round, List<Reply>, List<Fault>) {
  round = @open.take() else panic("a round is open")
  @delays.end_round(ending)
  @retries.end_round(round.id.number, round.overlap, ending)
  (round, replace(edit @replies, []), replace(edit @faults, []))
}

// Ends a round that has taken too long, if it's still open, and drops its replies. Beginning the
// next round does that too, so this is only needed if there's a pause between them.
pub fn Coordinator.give_up(edit self, id: RoundId, now: MonotonicTime) {
  claim if id == @latest { @open is none } else { identical(self, old self) }
  claim @latest == old @latest and identical(@plan, old @plan)

  if @is_open(id) { _ = @end_round(:given_up(now, @workers() - @replies.size)) }
}

// Takes a reply that arrived at `now`. Pass late ones too, since they show how slow their workers
// are. `backlog` is how long an earlier round, or a wait for a core, kept the worker from starting
// this one. Without it, the overlap may stay higher than it need be. Don't take it off `now`, which
// would hide stalls.
pub fn Coordinator.receive(
  edit self,
  take reply: Reply,
  now: MonotonicTime,
  backlog: Duration = 0s,
) -> Receipt {
  require backlog >= 0s
  spec is_current = old @open is not none and old reply.round == old @latest
  spec is_repeat = is_among(old reply.worker, old @replies, old @faults)

  claim (result is :late) == not is_current
  claim (result is :duplicate) == (is_current and is_repeat)
  claim if result is :late | :duplicate {
    identical(@replies, old @replies) and identical(@open, old @open) and @faults == old @faults
  }

  // A round ends with the first reply that makes enough, and not before.
  claim if old @open is some(round) and is_current and not is_repeat {
    if old @replies.size + 1 + round.overlap == round.workers() {
      @open is none and ends_with(result, round, old @replies + [old reply], old @faults)
    } else {
      result is :kept
        and identical(@replies, old @replies + [old reply])
        and identical(@open, old @open)
        and @faults == old @faults
    }
  }

  claim @latest == old @latest and identical(@plan, old @plan)

  @record_progress(reply.round, reply.worker, reply.shares.size, now, backlog)

  if not @is_open(reply.round) { return :late }
  if @has_answered[reply.worker] { return :duplicate }

  if @open is some(open) and @replies.size + 1 < open.workers() - open.overlap {
    @has_answered[reply.worker] = true
    @replies.push(reply)
    return :kept
  }

  var (round, replies, faults) = @end_round(:in_time(now))
  replies.push(reply)
  enough = Quorum.new(round, replies, faults)
  if holders.find_dispute(enough) is some(dispute) { return :lost(dispute) }
  :complete(enough)
}

// Enough replies make a quorum, unless they're compared and disagree.
spec fn ends_with(receipt: Receipt, round: Round, replies: [Reply], faults: [Fault]) -> Bool {
  match receipt {
    :complete(quorum) => identical(quorum.round, round)
      and identical(quorum.replies, replies)
      and quorum.faults == faults
      and every partition in 0..round.workers() { not is_disputed(replies, partition) }
    :lost(why) => round.plan.config.compare_holders and holders.names_dispute(why, replies)
    :kept | :late | :duplicate => false
  }
}

// Takes a worker's fault in place of its reply. Pass late ones too, so that later rounds cover
// their workers. `now` is when it arrived. Without it, a stall that ends in a fault may be missed.
pub fn Coordinator.report_fault(
  edit self,
  id: RoundId,
  take fault: Fault,
  now: MonotonicTime? = none,
) -> Receipt {
  require @is_foreign(id) or 0 <= fault.worker < @workers()
  spec is_current = old @open is not none and id == old @latest
  spec is_repeat = is_among(old fault.worker, old @replies, old @faults)

  claim (result is :late) == not is_current
  claim (result is :duplicate) == (is_current and is_repeat)
  claim if result is :late | :duplicate {
    identical(@replies, old @replies) and identical(@open, old @open) and @faults == old @faults
  }

  // A round is lost with the first fault that's more than its overlap, and not before.
  claim if old @open is some(round) and is_current and not is_repeat {
    if old @faults.size == round.overlap {
      result is :lost(:faults(faults))
        and is_permutation(faults, old @faults + [old fault])
        and are_in_worker_order(faults)
        and @open is none
    } else {
      result is :kept
        and is_permutation(@faults, old @faults + [old fault])
        and identical(@replies, old @replies)
        and identical(@open, old @open)
    }
  }

  claim @latest == old @latest and identical(@plan, old @plan)

  // A duplicate is dropped before it can affect the overlap.
  if @is_open(id) and @has_answered[fault.worker] { return :duplicate }
  if not @is_foreign(id) { @delays.record_fault(id.number, fault.worker, now) }
  if not @is_open(id) { return :late }

  if @open is some(open) and @faults.size < open.overlap {
    @has_answered[fault.worker] = true
    insert_in_worker_order(edit @faults, fault)
    return :kept
  }

  var (_, _, faults) = @end_round(:lost_to_faults)
  insert_in_worker_order(edit faults, fault)
  :lost(:faults(faults))
}

fn insert_in_worker_order(edit faults: List<Fault>, take fault: Fault) {
  faults.insert(faults.partition_point(other => other.worker < fault.worker), fault)
}

// Whether this round is another coordinator's.
pub fn Coordinator.is_foreign(self, id: RoundId) -> Bool { id.run != @latest.run }

// Whether a reply to this round could still be used.
pub fn Coordinator.is_open(self, id: RoundId) -> Bool { @open is not none and id == @latest }

// Records how far a worker got. A worker that drops a round because it's over should report this in
// place of a reply, or it will be taken for one that has stopped. Report each partition of an open
// round too, except the last, so that lower overlaps are timed and not guessed at. The times are as
// in `receive`.
pub fn Coordinator.record_progress(
  edit self,
  id: RoundId,
  worker: Int,
  partitions_done: Int,
  now: MonotonicTime,
  backlog: Duration = 0s,
) {
  require @is_foreign(id) or 0 <= worker < @workers()
  require partitions_done > 0, backlog >= 0s
  claim identical(self, Coordinator { ..old self, delays: @delays })

  if not @is_foreign(id) {
    @delays.record(id.number, worker, partitions_done, now, backlog)
  }
}
