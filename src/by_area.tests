import ./gardens { Span }
import ./overlay { Overlay, Role }
import ./shapes { box, outline }

// The territory is a strip 1 meter wide and 4 long, and each outline is a stretch of it.
type Along = Int where 0 <= it <= 5

fn strip(stretches: [(Role, Along, Along)]) -> List<Outline> {
  [outline(:territory, box(0, 0, 4, 1))]
    + stretches.map(((role, west, east)) => outline(role, box(west, 0, east, 1)))
}

fn page_of(outlines: [Outline], year: Year) -> Page {
  Page(outlines, Overlay(outlines).patches, year)
}

fn figures(row: Row) -> Text { row.areas.map(area => "{area.exact()}").join(" ") }

test "ground that two areas share is in both of their lines, and once in the total" {
  outlines = strip([
    (:named_area("West"), 0, 3),
    (:named_area("East"), 1, 4),
    (:clearing(2020), 1, 3),
    (:garden(Span {}), 2, 3),
  ])
  page = page_of(outlines, 2020)
  expect page.outside_gardens.lines.map(line => figures(line.row))
    == ["1 0 0 0 0 1", "1 0 0 0 0 1", "0 0 0 0 0 0"]
  expect figures(page.outside_gardens.total) == "1 0 0 0 0 2"
  expect figures(page.gardens.total) == "1 0 0 0 0 0"
}

test "a page needs a named area and a report, though both may miss the territory" {
  outlines = strip([(:named_area("Far"), 4, 5), (:regrowth(2020), 4, 5)])
  expect figures(page_of(outlines, 2020).outside_gardens.total) == "0 0 0 0 0 4"
  expect page_of(outlines, each(2019, 2021)) fails :no_report
  expect page_of(strip([(:clearing(2020), 0, 1)]), 2020) fails :no_named_area
}

type Recent = Year where 2020 <= it <= 2024

type Mark =
  | garden_from(Recent?)
  | garden_until(Recent)
  | east
  | west
  | cleared(Recent)
  | regrown(Recent)

fn Mark.role(self) -> Role {
  match self {
    :garden_from(first) => :garden(Span { first })
    :garden_until(last) => :garden(Span { last })
    :east => :named_area("East")
    :west => :named_area("West")
    :cleared(year) => :clearing(year)
    :regrown(year) => :regrowth(year)
  }
}

// Lists the figures as the ledger's sections would, with the total as the whole territory's.
fn Table.by_scope(self) -> List<(Scope, Text)> {
  [(Scope.whole_territory, figures(@total))] + @lines.map(line => (line.scope, figures(line.row)))
}

test "each year's page has the ledger's figures" (marked: List<(Mark, Along, Along)>) {
  stretches = marked.map(((mark, west, east)) => (mark.role(), west, east))
  outlines = strip(stretches) + [outline(:named_area("Middle"), box(1, 0, 3, 1))]
  sections = ledger.sections(outlines, Overlay(outlines).patches)
  for at, row in sections[0].gardens.rows {
    page = page_of(outlines, row.year)
    expect page.outside_gardens.by_scope()
      == sections.map(section => (section.scope, figures(section.outside_gardens.rows[at])))
    expect page.gardens.by_scope()
      == sections.map(section => (section.scope, figures(section.gardens.rows[at])))
  }
}
