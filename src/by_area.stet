// Puts the named areas side by side, with the ledger's rows for one year.
import ./history { Year }
import ./ledger { Row, Scope }
import ./overlay { Outline, Patch }

pub data Line { scope: Scope, row: Row }

// One account's figures.
pub data Table { lines: List<Line>, total: Row }

pub data Page { year: Year, outside_gardens: Table, gardens: Table }

pub type Refusal = no_named_area | no_report

fn Line.new(patches: [Patch], scope: Scope, year: Year, is_garden: Bool) -> Line {
  included = patches.filter(patch => scope.includes(patch.ground))
  Line { scope, row: Row(included, is_garden, year) }
}

fn Table.new(patches: [Patch], scopes: [Scope], year: Year, is_garden: Bool) -> Table {
  lines = scopes.map(scope => Line(patches, scope, year, is_garden))

  // Every patch is in some line. Adding up the lines would count it twice where two areas overlap.
  Table { lines, total: Row(patches, is_garden, year) }
}

pub fn Page.new(outlines: [Outline], patches: [Patch], year: Year) -> Page {
  scopes = ledger.scopes_of(outlines)[1..]  // The first is the whole territory.
  if scopes.is_empty() { fail Refusal.no_named_area }
  if not ledger.years_of(outlines).has(year) { fail Refusal.no_report }
  Page {
    year,
    outside_gardens: Table(patches, scopes, year, is_garden: false),
    gardens: Table(patches, scopes, year, is_garden: true),
  }
}
