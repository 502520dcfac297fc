// Adds up patches by year, category and named area, with the gardens in accounts of their own.
import ./area { Area, Denominator }
import ./history { Category, Year }
import ./overlay { Ground, Outline, Patch }

pub type Scope = whole_territory | named_area(Text) | outside_named_areas

fn Scope.includes(self, ground: Ground) -> Bool {
  match self {
    :whole_territory => true
    :named_area(name) => ground.named_areas.has(name)
    :outside_named_areas => ground.named_areas.is_empty()
  }
}

// `areas` has one for each category, in the order of `Category.all`.
pub data Row { year: Year, areas: List<Area> } where areas.size == Category.all.size

pub type Account { pub readonly area: Area, pub readonly rows: List<Row> }
  // In every year, the categories add up to the account's area.
  claim every row in @rows {
    every d: Denominator { row.total(d) == @area.numerator(d) }
  }

pub type Section {
  pub readonly scope: Scope,
  pub readonly area: Area,
  pub readonly outside_gardens: Account,
  pub readonly gardens: Account,
}
  // The two accounts add up to the section's area.
  claim every d: Denominator {
    @outside_gardens.area.numerator(d) + @gardens.area.numerator(d) == @area.numerator(d)
  }

fn area_where(patches: [Patch], counts: pure fn(Ground) -> Bool) -> Area {
  claim every d: Denominator {
    result.numerator(d)
      == patches.sum(patch => if counts(patch.ground) { patch.area.numerator(d) } else { 0 })
  }

  var total = Area.zero()
  for patch in patches {
    if counts(patch.ground) { total.add(patch.area) }
  }

  total
}

spec fn total_of(patches: [Patch], d: Denominator) -> Int {
  patches.sum(patch => patch.area.numerator(d))
}

spec fn total_in(patches: [Patch], year: Year, category: Category, d: Denominator) -> Int {
  patches.sum(patch => {
    if patch.ground.history.category(year) == category { patch.area.numerator(d) } else { 0 }
  })
}

proof fn categories_share_out(patches: [Patch], year: Year, d: Denominator) {
  claim Category.all.sum(category => total_in(patches, year, category, d)) == total_of(patches, d)

  if patches.size > 0 { categories_share_out(patches[..patches.size - 1], year, d) }
}

spec fn Row.total(self, d: Denominator) -> Int {
  Category.all.sum(category => @areas[Int(category)].numerator(d))
}

// Each of the row's areas is that of just the patches that are in its category that year.
spec fn Row.counts(self, patches: [Patch]) -> Bool {
  every category: Category {
    every d: Denominator {
      @areas[Int(category)].numerator(d) == total_in(patches, @year, category, d)
    }
  }
}

fn area_in(patches: [Patch], year: Year, category: Category) -> Area {
  claim every d: Denominator { result.numerator(d) == total_in(patches, year, category, d) }

  area_where(patches, ground => ground.history.category(year) == category)
}

fn Row.new(patches: [Patch], year: Year) -> Row {
  claim result.year == year and result.counts(patches)
  claim every d: Denominator { result.total(d) == total_of(patches, d) } by {
    categories_share_out(patches, year, d)
  }

  Row { year, areas: Category.all.map(category => area_in(patches, year, category)) }
}

fn Account.new(patches: [Patch], years: [Year]) -> Account {
  claim result.rows.size == years.size
  claim every at, row in result.rows { row.year == years[at] and row.counts(patches) }
  claim every d: Denominator { result.area.numerator(d) == total_of(patches, d) }

  Account { area: area_where(patches, _ => true), rows: years.map(year => Row(patches, year)) }
}

fn Section.new(patches: [Patch], scope: Scope, years: [Year]) -> Section {
  claim result.gardens.rows.map(row => row.year) == years
  claim result.outside_gardens.rows.map(row => row.year) == years
  claim every d: Denominator {
    result.area.numerator(d) == total_of(patches.filter(patch => scope.includes(patch.ground)), d)
  }

  claim every row in result.gardens.rows {
    row.counts(
      patches.filter(patch => scope.includes(patch.ground)).filter(patch => patch.ground.is_garden)
    )
  }

  claim every row in result.outside_gardens.rows {
    row.counts(
      patches
        .filter(patch => scope.includes(patch.ground))
        .filter(patch => not patch.ground.is_garden)
    )
  }

  included = patches.filter(patch => scope.includes(patch.ground))
  Section {
    scope,
    area: area_where(included, _ => true),
    outside_gardens: Account(included.filter(patch => not patch.ground.is_garden), years),
    gardens: Account(included.filter(patch => patch.ground.is_garden), years),
  }
}

// A year with no report gets no row, since nothing says that anyone looked.
fn years_of(outlines: [Outline]) -> List<Year> {
  Set.of(outlines.filter_map(outline => outline.role.year())).keys().sorted()
}

fn scopes_of(outlines: [Outline]) -> List<Scope> {
  var scopes: List<Scope> = [:whole_territory]
  for outline in outlines {
    if outline.role is :named_area(name) { scopes.push_unique(:named_area(name)) }
  }

  if scopes.size > 1 { scopes.push(:outside_named_areas) }
  scopes
}

// The whole territory comes first, and then the named areas in the order that they were given.
pub fn sections(outlines: [Outline], patches: [Patch]) -> List<Section> {
  years = years_of(outlines)
  scopes_of(outlines).map(scope => Section(patches, scope, years))
}

// Ground that was reported as regrown in a year, but can't be counted as regrowth.
pub data SetAside { year: Year, also_cleared: Area, never_cleared: Area }

pub fn set_aside_regrowth(outlines: [Outline], patches: [Patch]) -> List<SetAside> {
  years_of(outlines).map(year => {
    regrown = patches.filter(patch => patch.ground.history.regrown.has(year))
    SetAside {
      year,
      also_cleared: area_where(regrown, ground => ground.history.cleared.has(year)),
      never_cleared: area_in(regrown, year, :never_cleared),
    }
  })
}
