// Rational numbers for claims, with schoolbook arithmetic. Nothing here is ever run.

// A ratio is never reduced, so compare values by `equals`.
pub spec data Ratio { numerator: Int, denominator: Int } where denominator > 0

pub spec fn Ratio.equals(self, other: Ratio) -> Bool {
  @numerator * other.denominator == other.numerator * @denominator
}

pub spec fn Ratio.is_below(self, other: Ratio) -> Bool {
  @numerator * other.denominator < other.numerator * @denominator
}

pub spec fn Ratio.plus(self, other: Ratio) -> Ratio {
  Ratio {
    numerator: @numerator * other.denominator + other.numerator * @denominator,
    denominator: @denominator * other.denominator,
  }
}

pub spec fn Ratio.times(self, factor: Int) -> Ratio {
  Ratio { ..self, numerator: @numerator * factor }
}

pub spec fn Ratio.minus(self, other: Ratio) -> Ratio { @plus(other.times(-1)) }

pub spec fn half_product(a: Ratio, b: Ratio) -> Ratio {
  Ratio { numerator: a.numerator * b.numerator, denominator: 2 * a.denominator * b.denominator }
}

// `whole` is the nearest whole number, or the greater of two that are as near.
pub spec fn Ratio.rounds_to(self, whole: Int) -> Bool {
  (2 * whole - 1) * @denominator <= 2 * @numerator < (2 * whole + 1) * @denominator
}

pub spec fn sum(ratios: [Ratio]) -> Ratio {
  last = ratios.last() else return Ratio { numerator: 0, denominator: 1 }
  sum(ratios[..ratios.size - 1]).plus(last)
}

pub proof fn equals_is_transitive(a: Ratio, b: Ratio, c: Ratio) {
  require a.equals(b), b.equals(c)
  claim a.equals(c)
}

pub proof fn equals_add_to_equals(a: Ratio, b: Ratio, same_a: Ratio, same_b: Ratio) {
  require a.equals(same_a), b.equals(same_b)
  claim a.plus(b).equals(same_a.plus(same_b))
}

pub proof fn equals_round_alike(a: Ratio, b: Ratio, whole: Int) {
  require a.equals(b), a.rounds_to(whole)
  claim b.rounds_to(whole)
}

pub proof fn plus_regroups(a: Ratio, b: Ratio, c: Ratio) {
  claim a.plus(b).plus(c) == a.plus(b.plus(c))
  claim a.plus(b).plus(c) == a.plus(c).plus(b)
}

pub proof fn sums_join(a: [Ratio], b: [Ratio]) {
  claim sum(a + b) == sum(a).plus(sum(b))

  last = b.last() else return
  earlier = b[..b.size - 1]
  sums_join(a, earlier)
  plus_regroups(sum(a), sum(earlier), last)
}

pub proof fn common_factor_cancels(long: Ratio, short: Ratio, factor: Int) {
  require long.numerator == factor * short.numerator, long.denominator == factor * short.denominator
  claim long.equals(short)
}

pub proof fn half_products_subtract(factor: Ratio, a: Ratio, b: Ratio) {
  spec difference = half_product(factor, a).minus(half_product(factor, b))
  claim difference.equals(half_product(factor, a.minus(b)))
}

// Adding a multiple of `a`, and then taking away as many of `b`, adds as many of their difference.
pub proof fn adds_difference(
  start: Ratio,
  middle: Ratio,
  end: Ratio,
  a: Ratio,
  b: Ratio,
  difference: Ratio,
  times: Int,
) {
  require middle.equals(start.plus(a.times(times))), end.equals(middle.plus(b.times(-times)))
  require a.minus(b).equals(difference)
  claim end.equals(start.plus(difference.times(times)))

  (gain, loss, net) = (a.times(times), b.times(-times), difference.times(times))
  equals_is_transitive(end, middle.plus(loss), start.plus(gain).plus(loss))
  equals_add_to_equals(start, gain.plus(loss), start, net)
}
