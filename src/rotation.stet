// Adds up where the gardens' ground comes from in each year, and how much of it is left fallow.
import ./area { Area, Denominator }
import ./history { Year }
import ./ledger { Scope, area_where, patches_in, total_of }
import ./overlay { Ground, Outline, Patch }

pub table Column     | title: Str {
  carried_over       | "Carried over"
  from_never_cleared | "From never cleared"
  from_regrowing     | "From regrowing"
  from_cleared       | "From cleared"
  in_use             | "In use"
  left_fallow        | "Left fallow"
}

fn Column.includes(self, ground: Ground, year: Year) -> Bool {
  if not ground.garden_years.has(year) { return false }
  is_new = not ground.garden_years.has(year - 1)
  match self {
    :carried_over => not is_new
    :from_never_cleared => is_new and ground.history.condition_before(year) is :never_cleared
    :from_regrowing => is_new and ground.history.condition_before(year) is :regrowing
    :from_cleared => is_new and ground.history.condition_before(year) is :cleared
    :in_use => true
    :left_fallow => not ground.garden_years.has(year + 1)
  }
}

// `areas` has one for each column, in the order of `Column.all`.
pub data Row { year: Year, areas: List<Area> } where areas.size == Column.all.size

pub data Section { scope: Scope, area: Area, rows: List<Row> }

spec fn total_in(patches: [Patch], year: Year, column: Column, d: Denominator) -> Int {
  patches.sum(patch => if column.includes(patch.ground, year) {
    patch.area.numerator(d)
  } else {
    0
  })
}

spec fn Row.figure(self, column: Column) -> Area { @areas[Int(column)] }

// Each of the row's areas is that of just the patches that are in its column that year.
spec fn Row.counts(self, patches: [Patch]) -> Bool {
  every column: Column {
    every d: Denominator {
      @figure(column).numerator(d) == total_in(patches, @year, column, d)
    }
  }
}

fn Row.new(patches: [Patch], year: Year) -> Row {
  claim result.year == year and result.counts(patches)

  areas = Column.all.map(column => area_where(patches, ground => column.includes(ground, year)))
  Row { year, areas }
}

// The section's figures are those of just the patches in its own scope.
spec fn Section.counts(self, patches: [Patch]) -> Bool {
  included = patches_in(patches, @scope)
  (every d: Denominator { @area.numerator(d) == total_of(included, d) })
    and every row in @rows { row.counts(included) }
}

spec fn Section.years(self) -> [Year] { @rows.map(row => row.year) }

fn Section.new(patches: [Patch], scope: Scope, years: [Year]) -> Section {
  claim result.scope == scope and result.counts(patches) and result.years() == years

  included = patches.filter(patch => scope.includes(patch.ground))
  prove identical(included[..], patches_in(patches, scope))
  Section {
    scope,
    area: area_where(included, _ => true),
    rows: years.map(year => Row(included, year)),
  }
}

// These are the years that are some garden's first or last, each once and from the earliest.
spec fn are_end_years(years: [Year], outlines: [Outline]) -> Bool {
  (every at in 1..years.size { years[at - 1] < years[at] }) and every year: Year {
    years.has(year) == any outline in outlines {
      outline.role is :garden(span) and (span.first == year or span.last == year)
    }
  }
}

fn years_of(outlines: [Outline]) -> List<Year> {
  claim are_end_years(result, outlines)

  var years = Set<Year>()
  for outline in outlines {
    :garden(span) = outline.role else continue
    if span.first is some(first) { years.add(first) }
    if span.last is some(last) { years.add(last) }
  }

  years.keys().sorted()
}

// The sections are the same as the ledger's.
pub fn sections(outlines: [Outline], patches: [Patch]) -> List<Section> {
  claim result.map(section => section.scope) == ledger.listed_scopes(outlines)
  claim every section in result {
    section.counts(patches) and are_end_years(section.years(), outlines)
  }

  years = years_of(outlines)
  ledger.scopes_of(outlines).map(scope => Section(patches, scope, years))
}
