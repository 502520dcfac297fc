// Puts the named areas side by side, with the ledger's rows for one year.
import ./area { Denominator }
import ./gardens { Account }
import ./history { Category, Year }
import ./ledger { Row, Scope, Section, held_in, patches_in, total_in, total_of }
import ./overlay { Outline, Patch }

pub data Line { scope: Scope, row: Row }

// One account's figures.
pub data Table { lines: List<Line>, total: Row }

pub data Page { year: Year, outside_gardens: Table, gardens: Table }

pub type Refusal = no_named_area | no_report

pub fn Page.table(self, account: Account) -> read Table {
  match account {
    :outside_gardens => @outside_gardens
    :gardens => @gardens
  }
}

// The row is that of just the patches that are in the account that year, each once.
spec fn is_row_of(row: Row, patches: [Patch], year: Year, account: Account) -> Bool {
  row.year == year and row.counts(held_in(patches, account, year))
}

spec fn Table.counts(self, patches: [Patch], year: Year, account: Account) -> Bool {
  is_row_of(@total, patches, year, account) and every line in @lines {
    is_row_of(line.row, patches_in(patches, line.scope), year, account)
  }
}

spec fn Table.scopes(self) -> [Scope] { @lines.map(line => line.scope) }

spec fn Page.counts(self, patches: [Patch]) -> Bool {
  @outside_gardens.counts(patches, @year, :outside_gardens)
    and @gardens.counts(patches, @year, :gardens)
}

fn Line.new(patches: [Patch], scope: Scope, year: Year, account: Account) -> Line {
  claim result.scope == scope and is_row_of(result.row, patches_in(patches, scope), year, account)

  Line { scope, row: Row(scope.select(patches), account, year) }
}

fn Table.new(patches: [Patch], scopes: [Scope], year: Year, account: Account) -> Table {
  claim result.scopes() == scopes and result.counts(patches, year, account)

  lines = scopes.map(scope => Line(patches, scope, year, account))

  // Every patch is in some line. Adding up the lines would count it twice where two areas overlap.
  Table { lines, total: Row(patches, account, year) }
}

pub fn Page.new(outlines: [Outline], patches: [Patch], year: Year) -> Page {
  spec has_named_area = any outline in outlines { outline.role is :named_area(_) }
  spec has_report = any outline in outlines {
    outline.role == :clearing(year) or outline.role == :regrowth(year)
  }

  claim (fails Refusal.no_named_area) == not has_named_area
  claim (fails Refusal.no_report) == (has_named_area and not has_report)
  claim if succeeds { result.year == year and result.counts(patches) }
  claim if succeeds {
    [Scope.whole_territory] + result.gardens.scopes() == ledger.listed_scopes(outlines)
      and result.outside_gardens.scopes() == result.gardens.scopes()
  }

  scopes = ledger.scopes_of(outlines)[1..]  // The first is the whole territory.
  if scopes.is_empty() { fail Refusal.no_named_area }
  if not ledger.years_of(outlines).has(year) { fail Refusal.no_report }
  Page {
    year,
    outside_gardens: Table(patches, scopes, year, :outside_gardens),
    gardens: Table(patches, scopes, year, :gardens),
  }
}

// A line has exactly the figures of the ledger's row for its section, year and account, and the
// total has the whole territory's.
pub proof fn figures_are_the_ledgers(
  table: Table,
  section: Section,
  patches: [Patch],
  account: Account,
  at: Size,
  category: Category,
  d: Denominator,
) {
  spec rows = section.table(account).rows

  require section.counts(patches), at < rows.size, table.counts(patches, rows[at].year, account)

  spec figure = rows[at].areas[Int(category)].numerator(d)
  claim every line in table.lines {
    if line.scope == section.scope { line.row.areas[Int(category)].numerator(d) == figure }
  }

  claim if section.scope == :whole_territory {
    table.total.areas[Int(category)].numerator(d) == figure
  }
}

// However the named areas overlap, the twelve totals count no ground twice and leave none out.
pub proof fn totals_add_up(page: Page, patches: [Patch], d: Denominator) {
  require page.counts(patches)
  claim page.outside_gardens.total.total(d) + page.gardens.total.total(d) == total_of(patches, d)

  ledger.categories_share_out(held_in(patches, :outside_gardens, page.year), page.year, d)
  ledger.categories_share_out(held_in(patches, :gardens, page.year), page.year, d)
  prove page.outside_gardens.total.total(d)
    == total_of(held_in(patches, :outside_gardens, page.year), d)
  prove page.gardens.total.total(d) == total_of(held_in(patches, :gardens, page.year), d)
}

// If each patch is in just one line, a total is the sum of the figures above it.
pub proof fn separate_lines_add_up(
  table: Table,
  patches: [Patch],
  year: Year,
  account: Account,
  category: Category,
  d: Denominator,
) {
  require table.counts(patches, year, account)
  require every patch in patches {
    table.lines.count(line => line.scope.includes(patch.ground)) == 1
  }

  claim table.lines.sum(line => line.row.areas[Int(category)].numerator(d))
    == table.total.areas[Int(category)].numerator(d)

  counted = counted_in(patches, year, account, category)
  prove every line in table.lines {
    line.row.areas[Int(category)].numerator(d) == counted.sum(patch => line.share_of(patch, d))
  } by {
    figure_is_sum_of_shares(line, patches, year, account, category, d)
  }

  prove every patch in counted {
    table.lines.sum(line => line.share_of(patch, d)) == patch.area.numerator(d)
  } by {
    counts_in_each_of_its_lines(patch, table.lines, d)
  }

  sum_by_rows_or_columns(
    table.lines,
    counted,
    (line, patch) => line.share_of(patch, d),
    line => line.row.areas[Int(category)].numerator(d),
    patch => patch.area.numerator(d),
  )
}

spec fn counted_in(patches: [Patch], year: Year, account: Account, category: Category) -> [Patch] {
  held_in(patches, account, year).filter(patch => patch.ground.history.category(year) == category)
}

spec fn Line.share_of(self, patch: Patch, d: Denominator) -> Int {
  if @scope.includes(patch.ground) { patch.area.numerator(d) } else { 0 }
}

proof fn counts_in_each_of_its_lines(patch: Patch, lines: [Line], d: Denominator) {
  claim lines.sum(line => line.share_of(patch, d))
    == lines.count(line => line.scope.includes(patch.ground)) * patch.area.numerator(d)

  if lines.size > 0 {
    counts_in_each_of_its_lines(patch, lines[..lines.size - 1], d)
  }
}

proof fn figure_is_sum_of_shares(
  line: Line,
  patches: [Patch],
  year: Year,
  account: Account,
  category: Category,
  d: Denominator,
) {
  claim total_in(held_in(patches_in(patches, line.scope), account, year), year, category, d)
    == counted_in(patches, year, account, category).sum(patch => line.share_of(patch, d))

  if patches.size > 0 {
    figure_is_sum_of_shares(line, patches[..patches.size - 1], year, account, category, d)
  }
}
