fn plan_for(bounds: [Int], work_budget: Int = 1, min_overlap: Size = 0) -> Plan {
  Plan.new(Config { partition_bounds: bounds, vector_size: 1, work_budget, min_overlap })
}

test "bounds may fill the field, but not pass it" {
  expect plan_for([1 << 59, (1 << 59) - 1]) succeeds
  expect plan_for([1 << 59, 1 << 59]) fails :could_wrap
}

test "bounds can't hide their size by wrapping an Int, or by canceling" {
  expect plan_for([Int.max_value(), Int.max_value(), 2]) fails :could_wrap
  expect plan_for([1 << 60, -(1 << 60)]) fails :negative_bound
}

test "a plan that no round could follow is refused" {
  expect plan_for([]) fails :no_partitions
  expect plan_for([1, 1], work_budget: each(0, -1)) fails :budget_too_small
  expect plan_for([1, 1], work_budget: 1, min_overlap: 1) fails :budget_too_small
  expect plan_for([1, 1], work_budget: 9, min_overlap: 2) fails :too_few_workers
}

test "overlap is limited by the budget, and by the number of workers" {
  expect plan_for([1, 1, 1], work_budget: 2).max_overlap() == 1
  expect plan_for([1, 1, 1], work_budget: Int.max_value()).max_overlap() == 2
}
