// Rational numbers for claims, with schoolbook arithmetic. Nothing here is ever run.

// A ratio is never reduced, so compare values by `equals`.
pub spec data Ratio { numerator: Int, denominator: Int } where denominator > 0

pub spec fn Ratio.equals(self, other: Ratio) -> Bool {
  @numerator * other.denominator == other.numerator * @denominator
}

pub spec fn Ratio.is_below(self, other: Ratio) -> Bool {
  @numerator * other.denominator < other.numerator * @denominator
}

pub spec fn Ratio.plus(self, other: Ratio) -> Ratio {
  Ratio {
    numerator: @numerator * other.denominator + other.numerator * @denominator,
    denominator: @denominator * other.denominator,
  }
}

// `whole` is the nearest whole number, or the greater of two that are as near.
pub spec fn Ratio.rounds_to(self, whole: Int) -> Bool {
  (2 * whole - 1) * @denominator <= 2 * @numerator < (2 * whole + 1) * @denominator
}

pub spec fn sum(ratios: [Ratio]) -> Ratio {
  last = ratios.last() else return Ratio { numerator: 0, denominator: 1 }
  sum(ratios[..ratios.size - 1]).plus(last)
}

pub proof fn equals_is_transitive(a: Ratio, b: Ratio, c: Ratio) {
  require a.equals(b), b.equals(c)
  claim a.equals(c)
}

pub proof fn equals_add_to_equals(a: Ratio, b: Ratio, same_a: Ratio, same_b: Ratio) {
  require a.equals(same_a), b.equals(same_b)
  claim a.plus(b).equals(same_a.plus(same_b))
}

pub proof fn equals_round_alike(a: Ratio, b: Ratio, whole: Int) {
  require a.equals(b), a.rounds_to(whole)
  claim b.rounds_to(whole)
}

pub proof fn plus_regroups(a: Ratio, b: Ratio, c: Ratio) {
  claim a.plus(b).plus(c) == a.plus(b.plus(c))
  claim a.plus(b).plus(c) == a.plus(c).plus(b)
}

pub proof fn sums_join(a: [Ratio], b: [Ratio]) {
  claim sum(a + b) == sum(a).plus(sum(b))

  last = b.last() else return
  earlier = b[..b.size - 1]
  sums_join(a, earlier)
  plus_regroups(sum(a), sum(earlier), last)
}
