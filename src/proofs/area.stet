// The lemmas behind the claims in area.stet.
part of area

proof fn adds_next_term(terms: [Term], done: Int, before: Ratio, term: Ratio, after: Ratio) {
  require 0 <= done < terms.size
  require before.equals(sum_of_terms(terms[..done])), term.equals(term_value(terms[done]))
  require after.equals(before.plus(term))
  claim after.equals(sum_of_terms(terms[..done + 1]))

  prove sum_of_terms(terms[..done + 1]) == sum_of_terms(terms[..done]).plus(term_value(terms[done]))
}

// Counted in parts of 2^-64, `estimate` falls short of `value` by at most `slack`.
spec fn is_estimate(estimate: Int, value: Ratio, slack: Int) -> Bool {
  estimate * value.denominator
    <= value.numerator * (1 << 64)
    <= (estimate + slack) * value.denominator
}

proof fn estimates_add(a: Ratio, b: Ratio, a_estimate: Int, b_estimate: Int, slack: Int) {
  require is_estimate(a_estimate, a, slack), is_estimate(b_estimate, b, 1)
  claim is_estimate(a_estimate + b_estimate, a.plus(b), slack + 1)
}

proof fn estimates_next_term(terms: [Term], done: Int, before: Int, term: Int) {
  require 0 <= done < terms.size
  require is_estimate(before, sum_of_terms(terms[..done]), done)
  require is_estimate(term, term_value(terms[done]), 1)
  claim is_estimate(before + term, sum_of_terms(terms[..done + 1]), done + 1)

  prove sum_of_terms(terms[..done + 1]) == sum_of_terms(terms[..done]).plus(term_value(terms[done]))

  estimates_add(sum_of_terms(terms[..done]), term_value(terms[done]), before, term, done)
}

proof fn estimate_settles(estimate: Int, value: Ratio, slack: Int, whole: Int) {
  require is_estimate(estimate, value, slack), (2 * whole - 1) * (1 << 63) <= estimate
  claim if estimate + slack < (2 * whole + 1) * (1 << 63) { value.rounds_to(whole) }
}

// Unlike those of one area, these terms may share a denominator.
spec fn all_terms(areas: [Area]) -> [Term] { areas.flat_map(area => area.numerators.entry_list()) }

spec fn numerator_in(terms: [Term], d: Denominator) -> Int {
  terms.sum(term => if term.key == d { term.value.value() } else { 0 })
}

spec fn sum_over(terms: [Term], d: Denominator) -> Ratio {
  Ratio { numerator: numerator_in(terms, d), denominator: d.value() }
}

spec fn terms_not_over(terms: [Term], d: Denominator) -> [Term] {
  terms.filter(term => term.key != d)
}

proof fn terms_have_numerator(area: Area, d: Denominator) {
  claim numerator_in(area.numerators.entry_list(), d) == area.numerator(d)
}

proof fn all_terms_have_total_numerator(areas: [Area], d: Denominator) {
  claim numerator_in(all_terms(areas), d) == areas.sum(area => area.numerator(d))

  last = areas.last() else return
  all_terms_have_total_numerator(areas[..areas.size - 1], d)
  terms_have_numerator(last, d)
}

proof fn all_terms_have_total_value(areas: [Area]) {
  claim sum_of_terms(all_terms(areas)) == total_value(areas)

  last = areas.last() else return
  earlier = areas[..areas.size - 1]
  all_terms_have_total_value(earlier)
  terms_join(all_terms(earlier), last.numerators.entry_list())
}

proof fn terms_join(a: [Term], b: [Term]) {
  claim sum_of_terms(a + b) == sum_of_terms(a).plus(sum_of_terms(b))

  ratio.sums_join(a.map(term => term_value(term)), b.map(term => term_value(term)))
}

// The terms over one denominator can be gathered into one, and added last.
proof fn terms_gather(terms: [Term], d: Denominator) {
  claim sum_of_terms(terms).equals(sum_of_terms(terms_not_over(terms, d)).plus(sum_over(terms, d)))

  last = terms.last() else return
  earlier = terms[..terms.size - 1]
  (others, gathered, added) =
    (sum_of_terms(terms_not_over(earlier, d)), sum_over(earlier, d), term_value(last))
  terms_gather(earlier, d)
  prove sum_of_terms(terms) == sum_of_terms(earlier).plus(added)
  ratio.equals_add_to_equals(sum_of_terms(earlier), added, others.plus(gathered), added)
  ratio.plus_regroups(others, gathered, added)
  if last.key == d {
    prove sum_of_terms(terms_not_over(terms, d)) == others
    ratio.equals_add_to_equals(others, gathered.plus(added), others, sum_over(terms, d))
    ratio.equals_is_transitive(
      sum_of_terms(terms),
      others.plus(gathered.plus(added)),
      others.plus(sum_over(terms, d)),
    )
  } else {
    prove sum_of_terms(terms_not_over(terms, d)) == others.plus(added)
    prove sum_over(terms, d) == gathered
  }
}

proof fn numerators_decide_sum(a: [Term], b: [Term]) {
  require every d: Denominator { numerator_in(a, d) == numerator_in(b, d) }
  claim sum_of_terms(a).equals(sum_of_terms(b))
  decreases a.size + b.size

  first = (a + b).first() else return
  (a_others, b_others) = (terms_not_over(a, first.key), terms_not_over(b, first.key))

  numerators_decide_sum(a_others, b_others)
  terms_gather(a, first.key)
  terms_gather(b, first.key)
  (a_rest, b_rest, gathered) =
    (sum_of_terms(a_others), sum_of_terms(b_others), sum_over(a, first.key))
  ratio.equals_add_to_equals(a_rest, gathered, b_rest, gathered)
  ratio.equals_is_transitive(sum_of_terms(a), b_rest.plus(gathered), sum_of_terms(b))
}

proof fn one_more_term(before: Area, after: Area, term: Term) {
  require every d: Denominator {
    after.numerator(d) == before.numerator(d) + numerator_in([term], d)
  }

  claim after.value().equals(before.value().plus(term_value(term)))

  (had, has) = (before.numerators.entry_list(), after.numerators.entry_list())
  prove every d: Denominator { numerator_in(has, d) == numerator_in(had + [term], d) } by {
    terms_have_numerator(before, d)
    terms_have_numerator(after, d)
  }

  numerators_decide_sum(has, had + [term])
}
