// Exact areas, in square meters.
part proofs/area

import big { Integer, Nat }
import ./ratio { Ratio }

pub type Denominator = Nat where not it.is_zero()

// A sum of fractions, with one numerator for each denominator. Outlines cross between whole meters,
// and each crossing may bring a new denominator. A common one would run to many thousands of digits
// and slow down every addition, so it's only worked out when it's needed.
pub type Area { numerators: Map<Denominator, Integer> }

type Term = MapEntry<Denominator, Integer>

spec fn term_value(term: Term) -> Ratio {
  Ratio { numerator: term.value.value(), denominator: term.key.value() }
}

spec fn sum_of_terms(terms: [Term]) -> Ratio { ratio.sum(terms.map(term => term_value(term))) }

// The area in square meters.
pub spec fn Area.value(self) -> Ratio { sum_of_terms(@numerators.entry_list()) }

// Most claims about sums are made one denominator at a time. `values_add_up` shows that it's
// enough.
pub spec fn Area.numerator(self, denominator: Denominator) -> Int {
  if @numerators.get(denominator) is some(numerator) { numerator.value() } else { 0 }
}

pub spec fn total_value(areas: [Area]) -> Ratio { ratio.sum(areas.map(area => area.value())) }

// If the numerators of some areas add up for every denominator, the areas add up exactly.
pub proof fn values_add_up(parts: [Area], whole: Area) {
  require every d: Denominator { parts.sum(area => area.numerator(d)) == whole.numerator(d) }
  claim total_value(parts).equals(whole.value())

  all_terms_have_total_value(parts)
  prove every d: Denominator {
    numerator_in(all_terms(parts), d) == numerator_in(whole.numerators.entry_list(), d)
  } by {
    all_terms_have_total_numerator(parts, d)
  }

  numerators_decide_sum(all_terms(parts), whole.numerators.entry_list())
}

pub fn Area.zero() -> Area {
  claim every d: Denominator { result.numerator(d) == 0 }

  Area { numerators: Map() }
}

pub fn Area.add_fraction(edit self, numerator: Integer, denominator: Denominator) {
  claim every d: Denominator {
    @numerator(d) == (old self).numerator(d) + if d == denominator { numerator.value() } else { 0 }
  }

  claim @value().equals((old self).value()
    .plus(Ratio { numerator: numerator.value(), denominator: denominator.value() }))

  edit sum = @numerators.get_or_insert(denominator, Integer.from_int(0))
  sum = sum.add(numerator)
  if sum.is_zero() { _ = @numerators.swap_remove(denominator) }
  proof one_more_term(old self, self, Term { key: denominator, value: numerator })
}

pub fn Area.add(edit self, other: Area) {
  claim every d: Denominator {
    @numerator(d) == (old self).numerator(d) + other.numerator(d)
  }

  for denominator, numerator in other.numerators { @add_fraction(numerator, denominator) }
}

// A fraction in its lowest terms, so that `==` compares values.
pub data Fraction { numerator: Integer, denominator: Integer } where denominator.sign() > 0

pub spec fn Fraction.value(self) -> Ratio {
  Ratio { numerator: @numerator.value(), denominator: @denominator.value() }
}

fn gcd(a: Integer, b: Integer) -> Integer {
  claim result.value() >= 0

  a.magnitude.gcd(b.magnitude).to_integer()
}

// The library's gcd isn't proved, so this makes sure that dividing by one leaves nothing over.
fn divide_out(multiple: Integer, factor: Integer) -> Integer {
  claim factor.value() != 0 and result.value() * factor.value() == multiple.value()

  parts = multiple.div_rem_floor(factor) else panic("a common factor is never zero")
  if not parts.remainder.is_zero() { panic("a common factor leaves no remainder") }
  parts.quotient
}

fn floor_div(dividend: Integer, divisor: Integer) -> Integer {
  claim if divisor.value() > 0 {
    0 <= dividend.value() - result.value() * divisor.value() < divisor.value()
  }

  (dividend.div_rem_floor(divisor) else panic("a denominator is never zero")).quotient
}

pub fn Fraction.new(numerator: Integer, denominator: Integer) -> Fraction {
  require denominator.sign() > 0
  claim result.value()
    .equals(Ratio { numerator: numerator.value(), denominator: denominator.value() })

  common = gcd(numerator, denominator)
  Fraction {
    numerator: divide_out(numerator, common),
    denominator: divide_out(denominator, common),
  }
}

// This is Knuth's addition (TAOCP 4.5.1). If `other` is short, it never needs the gcd of two long
// numbers, which is slow.
fn Fraction.plus(self, other: Fraction) -> Fraction {
  claim result.value().equals(@value().plus(other.value()))

  shared = gcd(@denominator, other.denominator)
  own = divide_out(@denominator, shared)
  sum = @numerator.mul(divide_out(other.denominator, shared)).add(other.numerator.mul(own))
  common = gcd(sum, shared)
  Fraction {
    numerator: divide_out(sum, common),
    denominator: own.mul(divide_out(other.denominator, common)),
  }
}

// Writes a mixed number, such as "12", "12 1/3" or "-0 1/2". The whole part is always there, since
// a spreadsheet would read "1/2" as a date.
pub Fraction is Shown {
  fn text(self) -> Text {
    parts = @numerator.abs().div_rem_floor(@denominator) else panic("a denominator is never zero")
    whole = if @numerator.negative { "-{parts.quotient}" } else { "{parts.quotient}" }
    if parts.remainder.is_zero() { whole } else { "{whole} {parts.remainder}/{@denominator}" }
  }
}

pub fn Area.exact(self) -> Fraction {
  claim result.value().equals(@value())

  var sum = Fraction(Integer.from_int(0), Integer.from_int(1))
  spec terms = @numerators.entry_list()
  spec var done = 0
  for denominator, numerator in @numerators {
    // The sum so far is that of the terms that are done.
    invariant sum.value().equals(sum_of_terms(terms[..done]))

    term = Fraction(numerator, denominator.to_integer())
    spec before = sum.value()
    sum = sum.plus(term)
    proof adds_next_term(terms, done, before, term.value(), sum.value())
    spec done += 1
  }

  sum
}

// Rounds the exact area to the nearest square meter, and a half upward.
pub fn Area.rounded(self) -> Int {
  claim @value().rounds_to(result)

  // Each fraction is cut off after 64 binary places, so the sum falls short by less than one last
  // place for each. That settles the answer unless the area is at, or very near, a half.
  var estimate = Integer.from_int(1).shl(63)
  spec terms = @numerators.entry_list()
  spec var done = 0
  for denominator, numerator in @numerators {
    invariant is_estimate(estimate.value() - (1 << 63), sum_of_terms(terms[..done]), done)

    cut_off = floor_div(numerator.shl(64), denominator.to_integer())
    proof estimates_next_term(terms, done, estimate.value() - (1 << 63), cut_off.value())
    estimate = estimate.add(cut_off)
    spec done += 1
  }

  var nearest = estimate.shr(64)
  proof estimate_settles(estimate.value() - (1 << 63), @value(), terms.size, nearest.value())
  if nearest != estimate.add_int(@numerators.size).shr(64) {
    exact = @exact()
    Fraction { numerator, denominator } = exact
    nearest = floor_div(numerator.mul_int(2).add(denominator), denominator.mul_int(2))
    proof ratio.equals_round_alike(exact.value(), @value(), nearest.value())
  }

  nearest.to_int() else panic("an area on the grid fits in an Int")
}

// Rounding is much quicker than the exact sum, and nearly always settles it.
pub fn Area.is_zero(self) -> Bool {
  claim result == (@value().numerator == 0)

  @rounded() == 0 and @exact().numerator.is_zero()
}
