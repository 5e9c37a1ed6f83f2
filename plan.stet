// What a caller declares about a run or a round, and the checks that it has to pass.
import ./coding/field

pub type History = Size where it >= 2

pub data Config {
  // For each partition, the largest magnitude that an item of its partial sum may have. There are
  // as many workers as partitions.
  partition_bounds: List<Int>,
  // How many items each partial sum has.
  vector_size: Size,
  // The most partitions that one worker may be given in a round.
  work_budget: Int,
  // How many workers every round can do without, however prompt they have all been so far.
  min_overlap: Size = 0,
  // How many rounds' delays the overlap is chosen from. The newest is often too fresh to judge, so
  // it takes at least two.
  history: History = 32,
  // Whether a Pool's run goes on when a worker's function fails, or its partial sum breaks a bound.
  survive_faults: Bool = false,
  // Whether a round only gives a total if its replies agree on the partitions that they share.
  compare_holders: Bool = false,
}

pub type BadConfig =
  | no_partitions
  | negative_bound
  | could_wrap
  | budget_too_small
  | too_few_workers

BadConfig is Shown {
  fn text(self) -> Text {
    match self {
      :no_partitions => "partition_bounds is empty"
      :negative_bound => "partition_bounds has a negative bound"
      :could_wrap => "partition_bounds add up to 2^60 or more, so a total could wrap the field"
      :budget_too_small => "work_budget has to be at least min_overlap + 1"
      :too_few_workers => "min_overlap has to be less than the number of workers"
    }
  }
}

// Why a round's weights were refused.
pub type BadWeights = wrong_length(given: Int, partitions: Int) | could_wrap

BadWeights is Shown {
  fn text(self) -> Text {
    match self {
      :wrong_length(given, partitions) =>
        "a round needs one weight for each partition, which is {partitions} and not {given}"
      :could_wrap => "the weighted bounds add up to 2^60 or more, so a total could wrap the field"
    }
  }
}

// A Config that has been checked.
pub type Plan { pub readonly config: Config }
  claim @config.partition_bounds.all(bound => bound >= 0)
  claim @config.partition_bounds.sum() < 1 << 60
  claim @config.min_overlap < min(@config.work_budget, @config.partition_bounds.size)

pub spec fn is_workable(config: Config) -> Bool {
  config.partition_bounds.all(bound => bound >= 0)
    and config.partition_bounds.sum() < 1 << 60
    and config.min_overlap < min(config.work_budget, config.partition_bounds.size)
}

pub fn Plan.new(take config: Config) -> Plan fails BadConfig {
  claim succeeds == is_workable(old config)
  claim if succeeds { result.config == old config }

  if config.partition_bounds.is_empty() { fail :no_partitions }
  if config.min_overlap >= config.partition_bounds.size { fail :too_few_workers }
  if config.min_overlap >= config.work_budget { fail :budget_too_small }
  if config.partition_bounds.any(bound => bound < 0) { fail :negative_bound }

  var reach = i128(0)
  for bound in config.partition_bounds { reach += bound }
  if reach > field.max_magnitude { fail :could_wrap }

  Plan { config }
}

// Whether there's a weight for each partition, and no weighted total could wrap the field.
pub spec fn are_workable_weights(weights: [Int], bounds: [Int]) -> Bool {
  weights.size == bounds.size and weighted_reach(weights, bounds) < 1 << 60
}

// The largest magnitude that a weighted sum of values within these bounds can have.
pub spec fn weighted_reach(weights: [Int], bounds: [Int]) -> Int {
  require weights.size == bounds.size

  range_list(0, bounds.size).sum(at => max(weights[at], -weights[at]) * bounds[at])
}

pub fn Plan.check_weights(self, weights: [Int]) fails BadWeights {
  claim succeeds == are_workable_weights(weights, @config.partition_bounds)
  claim (fails :wrong_length(_, _)) == (weights.size != @config.partition_bounds.size)
  claim never panics

  if weights.size != @workers() { fail :wrong_length(weights.size, @workers()) }

  bounds = @config.partition_bounds[..]
  var reach = i128(0)
  for at, bound in bounds {
    invariant reach == weighted_reach(weights[..at], bounds[..at])

    // The bounds add up to less than 2^60, so this can't overflow.
    invariant 0 <= reach <= bounds[..at].sum() * (1 << 63)

    prove 0 <= max(weights[at], -weights[at]) * bound <= bound * (1 << 63)
    reach += i128(weights[at]).abs() * bound
  }

  if reach > field.max_magnitude { fail :could_wrap }
}

pub fn Plan.workers(self) -> Size { @config.partition_bounds.size }

pub fn Plan.max_overlap(self) -> Size { min(@config.work_budget, @workers()) - 1 }

// If there's no choice of overlap, there's no need to keep track of delays.
pub fn Plan.rounds_to_remember(self) -> Size {
  if @config.min_overlap < @max_overlap() { @config.history } else { 0 }
}
