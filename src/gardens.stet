// The years in which some ground is a garden, and the account that this puts it in.
import ./history { Year }

// In any year, ground is in exactly one account. A case's name is its label in CSV.
pub table Account | title: Str {
  outside_gardens | "Outside gardens"
  gardens         | "Community gardens"
}

// The years from the first through the last. An end that's none is open.
pub data Span { first: Year? = none, last: Year? = none } where is_in_order(first, last)

pub fn is_in_order(first: Year?, last: Year?) -> Bool {
  if first is some(start) and last is some(end) { start <= end } else { true }
}

// This takes any calendar year, since the one before or after a Year may not have four digits.
pub fn Span.has(self, year: Int) -> Bool {
  spec is_early = @first is some(first) and year < first
  spec is_late = @last is some(last) and year > last
  claim result == not (is_early or is_late)

  (@first else year) <= year <= (@last else year)
}

// Whether some year lies between this span's end and the other's start.
fn Span.has_gap_before(self, other: Span) -> Bool {
  @last is some(end) and other.first is some(start) and end + 1 < start
}

// An open start comes before any other.
fn Span.start_order(self) -> Int { @first else 0 }

// Writes "..2012", "2015..2017", "2020" or "2022..".
pub Span is Shown {
  fn text(self) -> Text {
    match (@first, @last) {
      (some(first), some(last)) => if first == last { "{first}" } else { "{first}..{last}" }
      (some(first), none) => "{first}.."
      (none, some(last)) => "..{last}"
      (none, none) => ".."
    }
  }
}

// This doesn't call `has_gap_before`, so that a slip there breaks a claim.
spec fn are_apart(spans: [Span]) -> Bool {
  every later, span in spans {
    every earlier in 0..later {
      spans[earlier].last is some(end) and span.first is some(start) and start - end >= 2
    }
  }
}

pub spec fn any_has(spans: [Span], year: Int) -> Bool {
  any span in spans { span.has(year) }
}

pub type GardenYears { pub readonly spans: List<Span> }
  // The spans are in order, with at least one year between any two.
  claim are_apart(@spans)

// Joins the spans of all the gardens that cover some ground.
pub fn GardenYears.new(spans: [Span]) -> GardenYears {
  claim every year: Int { any_has(result.spans, year) == any_has(spans, year) }

  sorted = spans.sorted_by(span => span.start_order())
  var joined = List<Span>()
  for at, span in sorted {
    invariant are_apart(joined)
    invariant every year: Int { any_has(joined, year) == any_has(sorted[..at], year) }
    invariant every done in joined {
      every next in at..sorted.size { done.start_order() <= sorted[next].start_order() }
    }

    if joined.last() is some(latest) and not latest.has_gap_before(span) {
      joined[joined.size - 1] = Span { ..latest, last: later_end(latest.last, span.last) }
    } else {
      joined.push(span)
    }
  }

  GardenYears { spans: joined }
}

fn later_end(a: Year?, b: Year?) -> Year? { max(try a, try b) }

pub fn GardenYears.has(self, year: Int) -> Bool { @spans.any(span => span.has(year)) }

pub fn GardenYears.account_in(self, year: Int) -> Account {
  if @has(year) { :gardens } else { :outside_gardens }
}

pub fn GardenYears.has_any_before(self, year: Year) -> Bool {
  claim result == any earlier: Int { earlier < year and @has(earlier) }

  // The first span's start settles it, or if that's open, any year that's early enough.
  prove if @spans.first() is some(span) { @has(span.start_order()) }

  @spans.first() is some(span) and span.start_order() < year
}

pub fn GardenYears.is_never(self) -> Bool {
  claim result == every year: Int { not @has(year) }

  // A year at either end of the first span settles it.
  prove if @spans.first() is some(span) { @has(span.first else span.last else 2000) }

  @spans.is_empty()
}

pub fn GardenYears.is_always(self) -> Bool {
  claim result == every year: Int { @has(year) }

  // The years just beyond the first span's ends settle it.
  prove if @spans.first() is some(span) {
    (if span.first is some(first) { not @has(first - 1) } else { true })
      and (if span.last is some(last) { not @has(last + 1) } else { true })
  } else {
    not @has(2000)
  }

  @spans.first() == Span {}
}

// Whether the ground is a garden in only some years.
pub fn GardenYears.is_shifting(self) -> Bool { not @is_never() and not @is_always() }

// Whether the ground is in this account in some year.
pub fn Account.ever_holds(self, years: GardenYears) -> Bool {
  claim result == any year: Int { years.has(year) == (self == :gardens) }

  match self {
    :outside_gardens => not years.is_always()
    :gardens => not years.is_never()
  }
}
