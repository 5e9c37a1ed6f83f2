// What the stages of `combine` promise each other, and why their sums don't wrap.
part of combine

spec fn Factor.exact_reach(self) -> Int {
  claim 0 <= result <= 1 << 120

  max(@multiplier, -@multiplier) * @bound
}

spec fn have_items(terms: [Term], end: Int) -> Bool {
  every term in terms { end <= term.values.size }
}

spec fn is_plain_sum(sum: Int, own: Factor?, held: Int, terms: [Term], at: Int) -> Bool {
  keeps_bounds(own, held, terms, at) and sum == exact_sum(own, held, terms, at)
}

proof fn sum_is_within_reach(own: Factor?, held: Int, terms: [Term], at: Int) {
  decreases terms.size
  claim if keeps_bounds(own, held, terms, at) {
    -reach_of(own, terms) <= exact_sum(own, held, terms, at) <= reach_of(own, terms)
  }

  if keeps_bounds(own, held, terms, at) {
    if terms.last() is some(last) { sum_is_within_reach(own, held, terms[..terms.size - 1], at) }
  }
}

proof fn one_more_term(own: Factor?, held: Int, terms: [Term], index: Int, at: Int) {
  require 0 <= index < terms.size

  spec (term, before, after) = (terms[index], terms[..index], terms[..index + 1])
  claim exact_sum(own, held, after, at)
    == exact_sum(own, held, before, at) + term.factor.multiplier * term.item(at)
  claim keeps_bounds(own, held, after, at)
    == (keeps_bounds(own, held, before, at) and term.factor.allows(term.item(at)))
  claim reach_of(own, after) == reach_of(own, before) + term.factor.exact_reach()
  claim shift_of(own, after) == shift_of(own, before) + term.factor.multiplier * term.factor.bound
  claim reach_of(own, after) <= reach_of(own, terms)
}

spec fn terms_of_group(terms: [Term], index: Int) -> [Term] {
  require index >= 0

  terms[min(index * group_size, terms.size)..min((index + 1) * group_size, terms.size)]
}

// Each group after the first adds its terms to what the one before it made.
spec fn are_groups_for(groups: [Group], own: Factor?, terms: [Term]) -> Bool {
  every index, group in groups {
    group.suits(terms_of_group(terms, index))
      and if index == 0 {
        group.own == own
      } else {
        group.own is some(so_far)
          and so_far.multiplier == 1
          and so_far.bound == groups[index - 1].bound
      }
  }
}

// Whether `sum` is what the first `count` groups make of `held`.
spec fn has_groups(
  sum: Int,
  groups: [Group],
  count: Int,
  held: Int,
  terms: [Term],
  at: Int,
) -> Bool {
  require 0 <= count <= groups.size

  if count == 0 { return sum == held }
  done = terms[..min(count * group_size, terms.size)]
  is_sum(sum, groups[count - 1].bound, groups[0].own, held, done, at)
}

spec fn is_absorbed(sum: Int, group: Group, held: Int, factor: Factor, value: Int) -> Bool {
  group.own is some(own)
    and own.allows(held)
    and factor.allows(value)
    and -group.bound <= sum <= group.bound
    and congruent(sum, own.multiplier * held + factor.multiplier * value)
}

spec fn joined(low: Int, middle: Int, high: Int) -> Int {
  low + middle * (1 << limb_bits) + high * (1 << (2 * limb_bits))
}

spec fn are_limbs_of(limbs: [u32; 3], multiplier: Int) -> Bool {
  (every limb in 0..3 { limbs[limb] < 1 << limb_bits })
    and congruent(joined(limbs[0], limbs[1], limbs[2]), multiplier)
}

// What shifting each value up by its bound adds to the exact sum.
spec fn shift_of(own: Factor?, terms: [Term]) -> Int {
  (if own is some(factor) { factor.multiplier * factor.bound } else { 0 })
    + terms.sum(term => term.factor.multiplier * term.factor.bound)
}

spec fn CutFactors.are_cut_from(self, own: Factor?, terms: [Term]) -> Bool {
  @own?.whole == own
    and @terms.size == terms.size
    and (every index, term in terms { @terms[index].whole == term.factor })
    and @offset < prime
    and congruent(@offset, -shift_of(own, terms))
}

// The most that one value adds to a limb's sum.
const max_limb_product = 1 << 54

// Lane `k` of the limbs' sums has the exact sum of the shifted values, and hasn't wrapped.
spec fn lane_holds(
  sums: [Row; 3],
  k: Int,
  own: Factor?,
  held: Int,
  terms: [Term],
  at: Int,
) -> Bool {
  require 0 <= k < lanes

  keeps_bounds(own, held, terms, at)
    and (every limb in 0..3 { sums[limb][k] <= (terms.size + 1) * max_limb_product })
    and congruent(
      joined(sums[0][k], sums[1][k], sums[2][k]),
      exact_sum(own, held, terms, at) + shift_of(own, terms),
    )
}

spec fn CutFactor.has_added(self, value: Int, before: [Row; 3], after: [Row; 3], k: Int) -> Bool {
  require 0 <= k < lanes

  if not @whole.allows(value) { return false }
  if any limb in 0..3 { before[limb][k] >= top_bit } { return true }
  (every limb in 0..3 { after[limb][k] <= before[limb][k] + max_limb_product })
    and congruent(
      joined(after[0][k], after[1][k], after[2][k])
        - joined(before[0][k], before[1][k], before[2][k]),
      @whole.multiplier * value + @whole.multiplier * @whole.bound,
    )
}

proof fn limb_products_add_up(cut: CutFactor, value: Int) {
  require cut.whole.allows(value)

  spec shifted = u64(value + cut.whole.bound)
  claim every limb in 0..3 { cut.limb_product(limb, shifted) <= max_limb_product }
  claim congruent(
    joined(
      cut.limb_product(0, shifted),
      cut.limb_product(1, shifted),
      cut.limb_product(2, shifted),
    ),
    cut.whole.multiplier * value + cut.whole.multiplier * cut.whole.bound,
  )

  (low, high) = (shifted % (1 << 32), shifted / (1 << 32))
  prove every limb in 0..3 {
    cut.limb_product(limb, shifted) == low * cut.for_low[limb] + high * cut.for_high[limb]
      and cut.limb_product(limb, shifted) <= max_limb_product
  }
}

// The fingerprint of a vector's items from one index up to another.
spec fn of_range(values: [Int], from: Int, to: Int) -> Int {
  if 0 <= from <= to <= values.size { fingerprint.of(values[from..to], from) } else { 0 }
}

spec fn are_of_terms(fingerprints: [u64], terms: [Term], from: Int, to: Int) -> Bool {
  fingerprints.size <= terms.size
    and every which, found in fingerprints { found == of_range(terms[which].values, from, to) }
}

// The fingerprint of one thread's part of a vector.
spec fn of_part(values: [Int], number: Int) -> Int {
  of_range(values, number * items_per_thread, min((number + 1) * items_per_thread, values.size))
}

spec fn are_of_part(fingerprints: [u64], vectors: [[Int]], number: Int) -> Bool {
  fingerprints.size == vectors.size
    and every which, values in vectors { fingerprints[which] == of_part(values, number) }
}

// Whether this is the vector's fingerprint if that was wanted, and none if it wasn't.
spec fn is_fingerprint_if(is_wanted: Bool, found: u64?, values: [Int]) -> Bool {
  if found is some(whole) {
    is_wanted and whole == fingerprint.of(values, 0)
  } else {
    not is_wanted
  }
}

spec fn sum_of_parts(by_part: [List<u64>], which: Int) -> Int {
  by_part.sum(found => found.get(which) else 0) % (1 << 64)
}

proof fn ranges_add_up(values: [Int], start: Int, from: Int, to: Int) {
  require 0 <= start <= from <= to <= values.size
  claim of_range(values, start, to)
    == (of_range(values, start, from) + of_range(values, from, to)) % (1 << 64)

  fingerprint.stretches_add_up(values[start..], start, from - start, to - start)
}

proof fn parts_add_up(fingerprints: [u64], by_part: [List<u64>], vectors: [[Int]]) {
  require fingerprints.size == vectors.size
  require every values in vectors { values.size.ceil_div(items_per_thread) == by_part.size }
  require every number, found in by_part { are_of_part(found, vectors, number) }
  require every which, whole in fingerprints { whole == sum_of_parts(by_part, which) }
  claim every which, whole in fingerprints { whole == fingerprint.of(vectors[which], 0) } by {
    parts_make_whole(by_part.map(found => found.get(which) else 0), vectors[which])
  }
}

// The fingerprints of a vector's first parts add up to that of the items in them.
proof fn parts_make_whole(parts: [u64], values: [Int]) {
  require parts.size <= values.size.ceil_div(items_per_thread)
  require every number, found in parts { found == of_part(values, number) }
  decreases parts.size

  spec end = min(parts.size * items_per_thread, values.size)
  claim parts.sum() % (1 << 64) == of_range(values, 0, end)

  if parts.size > 0 {
    last = parts.size - 1
    parts_make_whole(parts[..last], values)
    ranges_add_up(values, 0, last * items_per_thread, end)
  }
}
