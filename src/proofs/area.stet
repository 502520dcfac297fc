// The lemmas behind the claims in area.stet.
part of area

proof fn adds_next_term(terms: [Term], done: Int, before: Ratio, term: Ratio, after: Ratio) {
  require 0 <= done < terms.size
  require before.equals(sum_of_terms(terms[..done])), term.equals(term_value(terms[done]))
  require after.equals(before.plus(term))
  claim after.equals(sum_of_terms(terms[..done + 1]))

  prove sum_of_terms(terms[..done + 1]) == sum_of_terms(terms[..done]).plus(term_value(terms[done]))

  ratio.equals_add_to_equals(before, term, sum_of_terms(terms[..done]), term_value(terms[done]))
  ratio.equals_is_transitive(after, before.plus(term), sum_of_terms(terms[..done + 1]))
}

// Counted in parts of 2^-64, `estimate` falls short of `value` by at most `slack`.
spec fn is_estimate(estimate: Int, value: Ratio, slack: Int) -> Bool {
  estimate * value.denominator
    <= value.numerator * (1 << 64)
    <= (estimate + slack) * value.denominator
}

proof fn estimates_add(a: Ratio, b: Ratio, a_estimate: Int, b_estimate: Int, slack: Int) {
  require is_estimate(a_estimate, a, slack), is_estimate(b_estimate, b, 1)
  claim is_estimate(a_estimate + b_estimate, a.plus(b), slack + 1)
}

proof fn estimates_next_term(terms: [Term], done: Int, before: Int, term: Int) {
  require 0 <= done < terms.size
  require is_estimate(before, sum_of_terms(terms[..done]), done)
  require is_estimate(term, term_value(terms[done]), 1)
  claim is_estimate(before + term, sum_of_terms(terms[..done + 1]), done + 1)

  prove sum_of_terms(terms[..done + 1]) == sum_of_terms(terms[..done]).plus(term_value(terms[done]))

  estimates_add(sum_of_terms(terms[..done]), term_value(terms[done]), before, term, done)
}

proof fn estimate_settles(estimate: Int, value: Ratio, slack: Int, whole: Int) {
  require is_estimate(estimate, value, slack), (2 * whole - 1) * (1 << 63) <= estimate
  claim if estimate + slack < (2 * whole + 1) * (1 << 63) { value.rounds_to(whole) }

  scaling_keeps_order((2 * whole - 1) * (1 << 63), estimate, value.denominator)
  scaling_keeps_order(estimate + slack, (2 * whole + 1) * (1 << 63), value.denominator)
}
