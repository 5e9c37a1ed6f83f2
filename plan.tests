fn plan_for(bounds: [Int], work_budget: Int = 1, min_overlap: Size = 0) -> Plan {
  Plan.new(Config { partition_bounds: bounds, vector_size: 1, work_budget, min_overlap })
}

test "bounds may fill the field, but not pass it" {
  expect plan_for([1 << 59, (1 << 59) - 1]) succeeds
  expect plan_for([1 << 59, 1 << 59]) fails :could_wrap
}

test "bounds can't hide their size by wrapping an Int, or by canceling" {
  expect plan_for([Int.max_value(), Int.max_value(), 2]) fails :could_wrap
  expect plan_for([1 << 60, -(1 << 60)]) fails :negative_bound
}

test "a plan that no round could follow is refused" {
  expect plan_for([]) fails :no_partitions
  expect plan_for([1, 1], work_budget: each(0, -1)) fails :budget_too_small
  expect plan_for([1, 1], work_budget: 1, min_overlap: 1) fails :budget_too_small
  expect plan_for([1, 1], work_budget: 9, min_overlap: 2) fails :too_few_workers
}

fn refusal_of(bounds: [Int], work_budget: Int, min_overlap: Size) -> Text {
  _ = plan_for(bounds, work_budget, min_overlap) catch why { return "{why}" }
  "accepted"
}

test "a Config that's wrong in several ways is refused for the first of them" {
  huge = (1 << 60) + 1
  expect refusal_of([], 0, 2) == "partition_bounds is empty"
  expect refusal_of([-1, huge], 0, 2) == "min_overlap has to be less than the number of workers"
  expect refusal_of([-1, huge], 0, 0) == "work_budget has to be at least min_overlap + 1"
  expect refusal_of([-1, huge], 1, 0) == "partition_bounds has a negative bound"
  expect refusal_of([0, huge], 1, 0)
    == "partition_bounds add up to 2^60 or more, so a total could wrap the field"
}

test "overlap is limited by the budget, and by the number of workers" {
  expect plan_for([1, 1, 1], work_budget: 2).max_overlap() == 1
  expect plan_for([1, 1, 1], work_budget: Int.max_value()).max_overlap() == 2
}

test "a round needs one weight for each partition" {
  given = each(0, 3, 5)
  expect plan_for([1, 1, 1, 1]).check_weights(List.filled(given, 1)) fails BadWeights(why)
    and why == :wrong_length(given, 4)
    and "{why}" == "a round needs one weight for each partition, which is 4 and not {given}"
}

test "weighted bounds may fill the field, but not pass it" {
  sign = each(1, -1)
  expect plan_for([1 << 30, 1]).check_weights([sign << 29, (1 << 59) - 1]) succeeds
  expect plan_for([1 << 30, 1]).check_weights([sign << 29, 1 << 59]) fails :could_wrap
}

test "weights can't hide their size by wrapping an Int" {
  weight = each(Int.min_value(), Int.max_value(), 1 << 32)
  expect plan_for([1 << 32, 1 << 59]).check_weights([weight, weight]) fails :could_wrap
}

test "a partition whose bound is 0 may have any weight" {
  expect plan_for([0, 5]).check_weights([each(Int.min_value(), Int.max_value()), 1]) succeeds
}
