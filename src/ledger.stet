// Adds up patches by year, category and named area, with the gardens in accounts of their own.
import ./area { Area, Denominator }
import ./gardens { Account, Span }
import ./history { Category, Year }
import ./overlay { Ground, Outline, Patch }

pub type Scope = whole_territory | named_area(Text) | outside_named_areas

pub fn Scope.includes(self, ground: Ground) -> Bool {
  match self {
    :whole_territory => true
    :named_area(name) => ground.named_areas.has(name)
    :outside_named_areas => ground.named_areas.is_empty()
  }
}

// `areas` has one for each category, in the order of `Category.all`.
pub data Row { year: Year, areas: List<Area> } where areas.size == Category.all.size

// One account's figures.
pub type Table {
  pub readonly area: Area,        // All the ground that's in it in any year, reported or not.
  pub readonly is_by_year: Bool,  // Whether any garden has years, so that ground may come and go.
  pub readonly rows: List<Row>,
}
  // Unless it may, the categories add up to the account's area in every year.
  claim @is_by_year or every row in @rows {
    every d: Denominator { row.total(d) == @area.numerator(d) }
  }

pub type Section {
  pub readonly scope: Scope,
  pub readonly area: Area,
  pub readonly outside_gardens: Table,
  pub readonly gardens: Table,
}
  // In every year, the two accounts add up to the section's area.
  claim @gardens.rows.size == @outside_gardens.rows.size and every at, row in @gardens.rows {
    every d: Denominator {
      @outside_gardens.rows[at].total(d) + row.total(d) == @area.numerator(d)
    }
  }
  claim @gardens.is_by_year or every d: Denominator {
    @outside_gardens.area.numerator(d) + @gardens.area.numerator(d) == @area.numerator(d)
  }

pub fn Section.table(self, account: Account) -> read Table {
  match account {
    :outside_gardens => @outside_gardens
    :gardens => @gardens
  }
}

pub fn area_where(patches: [Patch], counts: pure fn(Ground) -> Bool) -> Area {
  claim every d: Denominator {
    result.numerator(d)
      == patches.sum(patch => if counts(patch.ground) { patch.area.numerator(d) } else { 0 })
  }

  var total = Area.zero()
  for patch in patches {
    if counts(patch.ground) { total.add(patch.area) }
  }

  total
}

pub spec fn total_of(patches: [Patch], d: Denominator) -> Int {
  patches.sum(patch => patch.area.numerator(d))
}

pub spec fn total_in(patches: [Patch], year: Year, category: Category, d: Denominator) -> Int {
  patches.sum(patch => {
    if patch.ground.history.category(year) == category { patch.area.numerator(d) } else { 0 }
  })
}

pub proof fn categories_share_out(patches: [Patch], year: Year, d: Denominator) {
  claim Category.all.sum(category => total_in(patches, year, category, d)) == total_of(patches, d)

  if patches.size > 0 { categories_share_out(patches[..patches.size - 1], year, d) }
}

pub spec fn Row.total(self, d: Denominator) -> Int {
  Category.all.sum(category => @areas[Int(category)].numerator(d))
}

// Each of the row's areas is that of just the patches that are in its category that year.
pub spec fn Row.counts(self, patches: [Patch]) -> Bool {
  every category: Category {
    every d: Denominator {
      @areas[Int(category)].numerator(d) == total_in(patches, @year, category, d)
    }
  }
}

// Such a figure is the exact sum of those patches, in square meters.
pub proof fn figure_is_exact(row: Row, patches: [Patch], category: Category) {
  require row.counts(patches)

  spec counted = patches.filter(patch => patch.ground.history.category(row.year) == category)
  claim area.total_value(counted.map(patch => patch.area)).equals(row.areas[Int(category)].value())

  area.values_add_up(counted.map(patch => patch.area), row.areas[Int(category)])
}

fn area_in(patches: [Patch], year: Year, category: Category) -> Area {
  claim every d: Denominator { result.numerator(d) == total_in(patches, year, category, d) }

  area_where(patches, ground => ground.history.category(year) == category)
}

// The patches that are in the account that year. This doesn't call `account_in`, so that a slip
// there breaks a claim.
pub spec fn held_in(patches: [Patch], account: Account, year: Int) -> [Patch] {
  patches.filter(patch => patch.ground.garden_years.has(year) == (account == :gardens))
}

// The same, but in any year at all.
spec fn ever_held(patches: [Patch], account: Account) -> [Patch] {
  patches.filter(patch => account.ever_holds(patch.ground.garden_years))
}

proof fn held_in_is_among_ever_held(patches: [Patch], account: Account, year: Year) {
  claim identical(
    held_in(ever_held(patches, account), account, year),
    held_in(patches, account, year),
  )

  if patches.size > 0 {
    held_in_is_among_ever_held(patches[..patches.size - 1], account, year)
  }
}

proof fn accounts_share_out(patches: [Patch], year: Year, category: Category, d: Denominator) {
  claim total_in(held_in(patches, :gardens, year), year, category, d)
      + total_in(held_in(patches, :outside_gardens, year), year, category, d)
    == total_in(patches, year, category, d)
}

// The patches aren't filtered by year first, since that would copy them for each row.
pub fn Row.new(patches: [Patch], account: Account, year: Year) -> Row {
  claim result.year == year and result.counts(held_in(patches, account, year))
  claim every d: Denominator {
    result.total(d) == total_of(held_in(patches, account, year), d)
  } by {
    categories_share_out(held_in(patches, account, year), year, d)
  }

  areas = Category.all.map(category => area_where(patches, ground => {
    ground.garden_years.account_in(year) == account and ground.history.category(year) == category
  }))

  Row { year, areas }
}

// The account's area in this row's year.
pub fn Row.area(self) -> Area {
  claim every d: Denominator { result.numerator(d) == @total(d) }

  var total = Area.zero()
  for part in @areas { total.add(part) }
  total
}

// No patch ever moves between the accounts.
fn are_settled(patches: [Patch]) -> Bool {
  patches.all(patch => not patch.ground.garden_years.is_shifting())
}

proof fn settled_patches_share_out(patches: [Patch], d: Denominator) {
  require every patch in patches { not patch.ground.garden_years.is_shifting() }
  claim total_of(ever_held(patches, :gardens), d)
      + total_of(ever_held(patches, :outside_gardens), d)
    == total_of(patches, d)

  if patches.size > 0 { settled_patches_share_out(patches[..patches.size - 1], d) }
}

fn Table.new(patches: [Patch], years: [Year], is_by_year: Bool, account: Account) -> Table {
  proved require is_by_year or are_settled(patches)
  claim result.years() == years and result.is_by_year == is_by_year
  claim result.counts(patches, account)
  claim every at, row in result.rows {
    every d: Denominator {
      row.total(d) == total_of(held_in(patches, account, years[at]), d)
    }
  }

  held = patches.filter(patch => account.ever_holds(patch.ground.garden_years))
  prove identical(held[..], ever_held(patches, account))
  prove every year in years {
    identical(held_in(held, account, year), held_in(patches, account, year))
  } by {
    held_in_is_among_ever_held(patches, account, year)
  }

  Table {
    area: area_where(held, _ => true),
    is_by_year,
    rows: years.map(year => Row(held, account, year)),
  }
}

spec fn Table.years(self) -> [Year] { @rows.map(row => row.year) }

// Each row is that of just the patches that are in the account that year.
spec fn Table.counts(self, patches: [Patch], account: Account) -> Bool {
  (every d: Denominator {
    @area.numerator(d) == total_of(ever_held(patches, account), d)
  }) and every row in @rows { row.counts(held_in(patches, account, row.year)) }
}

// This doesn't call `Scope.includes`, so that a slip there breaks a claim.
pub spec fn patches_in(patches: [Patch], scope: Scope) -> [Patch] {
  match scope {
    :whole_territory => patches
    :named_area(name) => patches.filter(patch => patch.ground.named_areas.has(name))
    :outside_named_areas => patches.filter(patch => patch.ground.named_areas.size == 0)
  }
}

pub fn Scope.select(self, patches: [Patch]) -> List<Patch> {
  claim identical(result[..], patches_in(patches, self))

  patches.filter(patch => @includes(patch.ground))
}

// The section's figures are those of just the patches in its own scope, with the gardens apart.
pub spec fn Section.counts(self, patches: [Patch]) -> Bool {
  included = patches_in(patches, @scope)
  (every d: Denominator { @area.numerator(d) == total_of(included, d) })
    and @gardens.counts(included, :gardens)
    and @outside_gardens.counts(included, :outside_gardens)
}

fn Section.new(patches: [Patch], scope: Scope, years: [Year], is_by_year: Bool) -> Section {
  proved require is_by_year or are_settled(patches)
  claim result.scope == scope and result.counts(patches)
  claim result.gardens.years() == years and result.outside_gardens.years() == years
  claim result.gardens.is_by_year == is_by_year and result.outside_gardens.is_by_year == is_by_year

  included = scope.select(patches)
  outside_gardens = Table(included, years, is_by_year, :outside_gardens)
  in_gardens = Table(included, years, is_by_year, :gardens)

  // Most ground has been added up already, which leaves just what's always a garden.
  var total = copy outside_gardens.area
  total.add(area_where(included, ground => ground.garden_years.is_always()))
  prove every d: Denominator { total.numerator(d) == total_of(included, d) }
  prove every year in years {
    every d: Denominator {
      total_of(held_in(included, :gardens, year), d)
          + total_of(held_in(included, :outside_gardens, year), d)
        == total_of(included, d)
    }
  }

  prove every d: Denominator {
    if not is_by_year {
      outside_gardens.area.numerator(d) + in_gardens.area.numerator(d) == total.numerator(d)
    }
  } by {
    settled_patches_share_out(included, d)
  }

  Section { scope, area: total, outside_gardens, gardens: in_gardens }
}

// In every year, the twelve figures of a section add up to its area, in exact square meters.
pub proof fn categories_add_up(section: Section, at: Size) {
  require at < section.outside_gardens.rows.size, at < section.gardens.rows.size

  spec figures = section.outside_gardens.rows[at].areas + section.gardens.rows[at].areas
  claim area.total_value(figures).equals(section.area.value())

  area.values_add_up(figures, section.area)
}

// A category's sum over both accounts is `total_in`, which knows nothing of gardens.
pub proof fn gardens_only_move_ground(
  section: Section,
  patches: [Patch],
  at: Size,
  category: Category,
  d: Denominator,
) {
  require section.counts(patches), at < section.gardens.rows.size
  require section.gardens.years() == section.outside_gardens.years()

  spec inside = section.gardens.rows[at]
  spec outside = section.outside_gardens.rows[at]
  spec included = patches_in(patches, section.scope)
  claim inside.areas[Int(category)].numerator(d) + outside.areas[Int(category)].numerator(d)
    == total_in(included, inside.year, category, d)

  prove inside.year == section.gardens.years()[at]
    and outside.year == section.outside_gardens.years()[at]
  accounts_share_out(included, inside.year, category, d)
}

// These are the years that have a report, each once and from the earliest.
spec fn are_reported_years(years: [Year], outlines: [Outline]) -> Bool {
  (every at in 1..years.size { years[at - 1] < years[at] }) and every year: Year {
    years.has(year) == any outline in outlines {
      outline.role == :clearing(year) or outline.role == :regrowth(year)
    }
  }
}

// A year with no report gets no row, since nothing says that anyone looked.
pub fn years_of(outlines: [Outline]) -> List<Year> {
  claim are_reported_years(result, outlines)

  Set.of(outlines.filter_map(outline => outline.role.year())).keys().sorted()
}

// The named areas, each once, in the order of their first outlines.
spec fn named_scopes(outlines: [Outline]) -> [Scope] {
  claim every scope in result { result.count_of(scope) == 1 }
  claim every scope: Scope {
    result.has(scope)
      == (scope is :named_area(name)
        and any outline in outlines { outline.role == :named_area(name) })
  }

  last = outlines.last() else return []
  earlier = named_scopes(outlines[..outlines.size - 1])
  :named_area(name) = last.role else return earlier
  if earlier.has(:named_area(name)) { earlier } else { earlier + [Scope.named_area(name)] }
}

pub spec fn listed_scopes(outlines: [Outline]) -> [Scope] {
  named = named_scopes(outlines)
  if named.size == 0 { return [:whole_territory] }
  [Scope.whole_territory] + named + [Scope.outside_named_areas]
}

pub fn scopes_of(outlines: [Outline]) -> List<Scope> {
  claim result == listed_scopes(outlines)

  var scopes: List<Scope> = [:whole_territory]
  for at, outline in outlines {
    invariant scopes == [Scope.whole_territory] + named_scopes(outlines[..at])

    if outline.role is :named_area(name) { scopes.push_unique(:named_area(name)) }
  }

  if scopes.size > 1 { scopes.push(:outside_named_areas) }
  scopes
}

// The whole territory comes first, and then the named areas in the order that they were given.
pub fn sections(outlines: [Outline], patches: [Patch]) -> List<Section> {
  claim result.map(section => section.scope) == listed_scopes(outlines)
  claim every section in result { section.counts(patches) }
  claim every section in result {
    are_reported_years(section.gardens.years(), outlines)
      and are_reported_years(section.outside_gardens.years(), outlines)
  }

  spec has_years = any outline in outlines {
    outline.role is :garden(span) and (span.first is not none or span.last is not none)
  }

  claim every section in result {
    section.gardens.is_by_year == has_years and section.outside_gardens.is_by_year == has_years
  }

  is_by_year = outlines.any(outline => outline.role is :garden(span) and span != Span {})
  if not is_by_year and not are_settled(patches) { panic("only gardens with years can shift") }
  years = years_of(outlines)
  scopes_of(outlines).map(scope => Section(patches, scope, years, is_by_year))
}

// Ground that was reported as regrown in a year, but can't be counted as regrowth.
pub data SetAside { year: Year, also_cleared: Area, never_cleared: Area }

spec fn SetAside.counts(self, patches: [Patch]) -> Bool {
  regrown = patches.filter(patch => patch.ground.history.regrown.has(@year))
  disputed = regrown.filter(patch => patch.ground.history.cleared.has(@year))
  every d: Denominator {
    @also_cleared.numerator(d) == total_of(disputed, d)
      and @never_cleared.numerator(d) == total_in(regrown, @year, :never_cleared, d)
  }
}

fn SetAside.new(patches: [Patch], year: Year) -> SetAside {
  claim result.year == year and result.counts(patches)

  regrown = patches.filter(patch => patch.ground.history.regrown.has(year))
  SetAside {
    year,
    also_cleared: area_where(regrown, ground => ground.history.cleared.has(year)),
    never_cleared: area_in(regrown, year, :never_cleared),
  }
}

pub fn set_aside_regrowth(outlines: [Outline], patches: [Patch]) -> List<SetAside> {
  claim are_reported_years(result.map(set_aside => set_aside.year), outlines)
  claim every set_aside in result { set_aside.counts(patches) }

  years_of(outlines).map(year => SetAside(patches, year))
}

// All the ground that's reported as regrown is counted, or was regrowing already, or is set aside
// for just one reason. So none is dropped in silence.
pub proof fn regrowth_is_accounted_for(regrown: [Patch], set_aside: SetAside, d: Denominator) {
  require every patch in regrown { patch.ground.history.regrown.has(set_aside.year) }
  require set_aside.counts(regrown)
  claim total_of(regrown, d)
    == total_in(regrown, set_aside.year, :regrowth, d)
      + total_in(regrown, set_aside.year, :still_regrowing, d)
      + set_aside.also_cleared.numerator(d)
      + set_aside.never_cleared.numerator(d)
}
