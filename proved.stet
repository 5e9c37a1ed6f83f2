// Laws that tie several modules together. This file is only here for its proofs.
import ./coding/field
import ./plan { Plan }

// Under any plan that was accepted, a sum that's right in the field is right as an integer.
pub proof fn totals_never_wrap(plan: Plan, values: [Int], decoded: field.Residue) {
  require values.size == plan.workers()
  require every at, bound in plan.config.partition_bounds { -bound <= values[at] <= bound }
  require (values.sum() - decoded) % field.prime == 0

  claim decoded == values.sum()

  sum_is_within_bounds(values, plan.config.partition_bounds)
}

proof fn sum_is_within_bounds(values: [Int], bounds: [Int]) {
  require values.size == bounds.size
  require every at, bound in bounds { -bound <= values[at] <= bound }

  claim -bounds.sum() <= values.sum() <= bounds.sum()
}
