// Why a reply is the combination that its shares say.
part of round

proof fn terms_are_shares(terms: [Term], shares: [Share], inputs: [List<Int>], at: Int) {
  require terms.size == shares.size == inputs.size
  require every step, term in terms {
    term.values == inputs[step] and term.factor.multiplier == shares[step].multiplier()
  }

  decreases terms.size
  claim combine.exact_sum(none, 0, terms, at) == coded_item(shares, inputs, at)

  if terms.size > 0 {
    last = terms.size - 1
    terms_are_shares(terms[..last], shares[..last], inputs[..last], at)
  }
}

proof fn one_more_share(shares: [Share], inputs: [List<Int>], next: [Int], at: Int) {
  require inputs.size < shares.size

  spec done = inputs.size
  claim coded_item(shares[..done + 1], inputs + [next], at)
    == coded_item(shares[..done], inputs, at) + shares[done].multiplier() * (next.get(at) else 0)
}
