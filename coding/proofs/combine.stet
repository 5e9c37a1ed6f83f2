// What the stages of `combine` promise each other, and why their sums don't wrap.
part of combine

spec fn Factor.exact_reach(self) -> Int {
  claim result >= 0

  max(@weight, -@weight) * @bound
}

spec fn is_plain_sum(sum: Int, own: Factor?, held: Int, terms: [Term], at: Int) -> Bool {
  keeps_bounds(own, held, terms, at) and sum == weighted_sum(own, held, terms, at)
}

proof fn product_is_within_reach(factor: Factor, value: Int) {
  require factor.allows(value)
  claim -factor.exact_reach() <= factor.weight * value <= factor.exact_reach()
}

proof fn sum_is_within_reach(own: Factor?, held: Int, terms: [Term], at: Int) {
  decreases terms.size
  claim if keeps_bounds(own, held, terms, at) {
    -reach_of(own, terms) <= weighted_sum(own, held, terms, at) <= reach_of(own, terms)
  }

  if keeps_bounds(own, held, terms, at) {
    if terms.last() is some(last) {
      one_more_term(own, held, terms, terms.size - 1, at)
      sum_is_within_reach(own, held, terms[..terms.size - 1], at)
      product_is_within_reach(last.factor, last.item(at))
    } else {
      if own is some(factor) { product_is_within_reach(factor, held) }
    }
  }
}

proof fn one_more_term(own: Factor?, held: Int, terms: [Term], index: Int, at: Int) {
  require 0 <= index < terms.size

  spec (term, before, after) = (terms[index], terms[..index], terms[..index + 1])
  claim weighted_sum(own, held, after, at)
    == weighted_sum(own, held, before, at) + term.factor.weight * term.item(at)
  claim keeps_bounds(own, held, after, at)
    == (keeps_bounds(own, held, before, at) and term.factor.allows(term.item(at)))
  claim reach_of(own, after) == reach_of(own, before) + term.factor.exact_reach()
  claim reach_of(own, after) <= reach_of(own, terms)
}

spec fn terms_of_group(terms: [Term], index: Int) -> [Term] {
  require index >= 0

  terms[min(index * group_size, terms.size)..min((index + 1) * group_size, terms.size)]
}

// Each group after the first adds its terms to what the one before it made.
spec fn are_groups_for(groups: [Group], own: Factor?, terms: [Term]) -> Bool {
  every index, group in groups {
    group.suits(terms_of_group(terms, index))
      and if index == 0 {
        group.own == own
      } else {
        group.own is some(so_far) and so_far.weight == 1 and so_far.bound == groups[index - 1].bound
      }
  }
}
