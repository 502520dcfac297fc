// Adds up where the gardens' ground comes from in each year, and how much of it is left fallow.
import ./area { Area, Denominator }
import ./history { Condition, Year }
import ./ledger { Scope, area_where, patches_in, total_of }
import ./overlay { Ground, Outline, Patch, are_whole_gardens }

pub table Column     | title: Str {
  carried_over       | "Carried over"
  from_never_cleared | "From never cleared"
  from_regrowing     | "From regrowing"
  from_cleared       | "From cleared"
  in_use             | "In use"
  left_fallow        | "Left fallow"
}

// This doesn't call `Column.includes`, so that a slip there breaks a claim.
spec fn is_in(column: Column, ground: Ground, year: Year) -> Bool {
  before = ground.garden_years.has(year - 1)
  now = ground.garden_years.has(year)
  next = ground.garden_years.has(year + 1)
  ever_before = ground.garden_years.has_any_before(year)
  lay = ground.history.condition_before(year)
  match column {
    :carried_over => now and before
    :from_never_cleared => now and not before and lay == :never_cleared and not ever_before
    :from_regrowing =>
      now and not before and (lay == :regrowing or (lay == :never_cleared and ever_before))
    :from_cleared => now and not before and lay == :cleared
    :in_use => now
    :left_fallow => now and not next
  }
}

// How the ground lay before it was planted that year. An earlier garden shows that it isn't forest,
// even if no clearing was reported there.
fn origin(ground: Ground, year: Year) -> Condition {
  reported = ground.history.condition_before(year)
  if reported is :never_cleared and ground.garden_years.has_any_before(year) { return :regrowing }
  reported
}

fn Column.includes(self, ground: Ground, year: Year) -> Bool {
  claim result == is_in(self, ground, year)

  // The community is never said to take new forest where it, or anyone else, has been before.
  claim if result and self == :from_never_cleared {
    every earlier: Int {
      if earlier < year { not ground.garden_years.has(earlier) }
    }
  }

  claim if result and self == :from_never_cleared {
    every cleared in ground.history.cleared { cleared >= year }
  }

  if not ground.garden_years.has(year) { return false }
  is_new = not ground.garden_years.has(year - 1)
  match self {
    :carried_over => not is_new
    :from_never_cleared => is_new and origin(ground, year) is :never_cleared
    :from_regrowing => is_new and origin(ground, year) is :regrowing
    :from_cleared => is_new and origin(ground, year) is :cleared
    :in_use => true
    :left_fallow => not ground.garden_years.has(year + 1)
  }
}

// `areas` has one for each column, in the order of `Column.all`.
pub data Row { year: Year, areas: List<Area> } where areas.size == Column.all.size

pub data Section { scope: Scope, area: Area, rows: List<Row> }

spec fn total_in(patches: [Patch], year: Year, column: Column, d: Denominator) -> Int {
  patches.sum(patch => if is_in(column, patch.ground, year) { patch.area.numerator(d) } else { 0 })
}

spec fn Row.figure(self, column: Column) -> Area { @areas[Int(column)] }

// Each of the row's areas is that of just the patches that are in its column that year.
spec fn Row.counts(self, patches: [Patch]) -> Bool {
  every column: Column {
    every d: Denominator {
      @figure(column).numerator(d) == total_in(patches, @year, column, d)
    }
  }
}

fn Row.new(patches: [Patch], year: Year) -> Row {
  claim result.year == year and result.counts(patches)

  areas = Column.all.map(column => area_where(patches, ground => column.includes(ground, year)))
  Row { year, areas }
}

// The section's figures are those of just the patches in its own scope.
spec fn Section.counts(self, patches: [Patch]) -> Bool {
  included = patches_in(patches, @scope)
  (every d: Denominator { @area.numerator(d) == total_of(included, d) })
    and every row in @rows { row.counts(included) }
}

spec fn Section.years(self) -> [Year] { @rows.map(row => row.year) }

fn Section.new(patches: [Patch], scope: Scope, years: [Year]) -> Section {
  claim result.scope == scope and result.counts(patches) and result.years() == years

  included = scope.select(patches)
  Section {
    scope,
    area: area_where(included, _ => true),
    rows: years.map(year => Row(included, year)),
  }
}

spec fn is_end_year(year: Year, outlines: [Outline]) -> Bool {
  any outline in outlines {
    outline.role is :garden(span) and (span.first == year or span.last == year)
  }
}

// These are the years that are some garden's first or last, each once and from the earliest.
spec fn are_end_years(years: [Year], outlines: [Outline]) -> Bool {
  (every at in 1..years.size { years[at - 1] < years[at] })
    and every year: Year { years.has(year) == is_end_year(year, outlines) }
}

fn years_of(outlines: [Outline]) -> List<Year> {
  claim are_end_years(result, outlines)

  var years = Set<Year>()
  for at, outline in outlines {
    invariant every year: Year { years.has(year) == is_end_year(year, outlines[..at]) }

    :garden(span) = outline.role else continue
    if span.first is some(first) { years.add(first) }
    if span.last is some(last) { years.add(last) }
  }

  years.keys().sorted()
}

// The sections are the same as the ledger's.
pub fn sections(outlines: [Outline], patches: [Patch]) -> List<Section> {
  claim result.map(section => section.scope) == ledger.listed_scopes(outlines)
  claim every section in result {
    section.counts(patches) and are_end_years(section.years(), outlines)
  }

  years = years_of(outlines)
  ledger.scopes_of(outlines).map(scope => Section(patches, scope, years))
}

// "In use" is the sum of the four figures before it, in exact square meters.
pub proof fn sources_add_up(row: Row, patches: [Patch]) {
  require row.counts(patches)

  spec sources = [
    row.figure(:carried_over),
    row.figure(:from_never_cleared),
    row.figure(:from_regrowing),
    row.figure(:from_cleared),
  ]
  claim area.total_value(sources).equals(row.figure(:in_use).value())

  area.values_add_up(sources, row.figure(:in_use))
}

// No garden begins or ends between two rows, so the same ground is a garden all that while.
proof fn nothing_shifts_between(ground: Ground, outlines: [Outline], years: [Year], at: Size) {
  require are_whole_gardens(ground.garden_years, outlines)
  require are_end_years(years, outlines), at + 1 < years.size
  claim is_in(:carried_over, ground, years[at + 1])
    == (is_in(:in_use, ground, years[at]) and not is_in(:left_fallow, ground, years[at]))
}

proof fn totals_carry_over(
  patches: [Patch],
  outlines: [Outline],
  years: [Year],
  at: Size,
  d: Denominator,
) {
  require every patch in patches { are_whole_gardens(patch.ground.garden_years, outlines) }
  require are_end_years(years, outlines), at + 1 < years.size
  claim total_in(patches, years[at], :left_fallow, d)
      + total_in(patches, years[at + 1], :carried_over, d)
    == total_in(patches, years[at], :in_use, d)

  if patches.last() is some(last) {
    nothing_shifts_between(last.ground, outlines, years, at)
    totals_carry_over(patches[..patches.size - 1], outlines, years, at, d)
  }
}

// All the ground that's in use is either left fallow or carried over to the next row.
pub proof fn the_rest_is_carried_over(
  section: Section,
  outlines: [Outline],
  patches: [Patch],
  at: Size,
) {
  require every patch in patches { are_whole_gardens(patch.ground.garden_years, outlines) }
  require section.counts(patches), are_end_years(section.years(), outlines)
  require at + 1 < section.rows.size

  spec row = section.rows[at]
  spec parts = [row.figure(:left_fallow), section.rows[at + 1].figure(:carried_over)]
  claim area.total_value(parts).equals(row.figure(:in_use).value())

  prove every d: Denominator {
    parts[0].numerator(d) + parts[1].numerator(d) == row.figure(:in_use).numerator(d)
  } by {
    totals_carry_over(patches_in(patches, section.scope), outlines, section.years(), at, d)
  }

  area.values_add_up(parts, row.figure(:in_use))
}
