// The lemmas behind the claims in area.stet.
part of area

proof fn adds_next_term(terms: [Term], done: Int, before: Ratio, term: Ratio, after: Ratio) {
  require 0 <= done < terms.size
  require before.equals(sum_of_terms(terms[..done])), term.equals(term_value(terms[done]))
  require after.equals(before.plus(term))
  claim after.equals(sum_of_terms(terms[..done + 1]))

  prove sum_of_terms(terms[..done + 1]) == sum_of_terms(terms[..done]).plus(term_value(terms[done]))

  ratio.equals_add_to_equals(before, term, sum_of_terms(terms[..done]), term_value(terms[done]))
  ratio.equals_is_transitive(after, before.plus(term), sum_of_terms(terms[..done + 1]))
}
