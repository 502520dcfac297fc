import ./gardens { Span }
import ./overlay { Overlay }
import ./shapes { box, outline }
import ./world { Along, Mark, marked_strip, strip }

fn page_of(outlines: [Outline], year: Year) -> Page {
  Page(outlines, Overlay(outlines).patches, year)
}

fn figures(row: Row) -> Text { row.areas.map(area => "{area.exact()}").join(" ") }

// Lists the figures as the ledger's sections would, with the total as the whole territory's.
fn Table.by_scope(self) -> List<(Scope, Text)> {
  [(Scope.whole_territory, figures(@total))] + @lines.map(line => (line.scope, figures(line.row)))
}

test "ground that two areas share is in both of their lines, and once in the total" {
  outlines = strip([
    (:named_area("West"), 0, 3),
    (:named_area("East"), 1, 4),
    (:clearing(2020), 1, 3),
    (:garden(Span {}), 2, 3),
  ])
  page = page_of(outlines, 2020)
  expect page.outside_gardens.lines.map(line => figures(line.row))
    == ["1 0 0 0 0 1", "1 0 0 0 0 1", "0 0 0 0 0 0"]
  expect figures(page.outside_gardens.total) == "1 0 0 0 0 2"
  expect figures(page.gardens.total) == "1 0 0 0 0 0"
}

test "a page needs a named area and a report, though both may miss the territory" {
  outlines = strip([(:named_area("Far"), 4, 5), (:regrowth(2020), 4, 5)])
  expect figures(page_of(outlines, 2020).outside_gardens.total) == "0 0 0 0 0 4"
  expect page_of(outlines, each(2019, 2021)) fails :no_report
  expect page_of(strip([(:clearing(2020), 0, 1)]), 2020) fails :no_named_area
}

test "each year's page has the ledger's figures" (marked: List<(Mark, Along, Along)>) {
  outlines = marked_strip(marked) + [outline(:named_area("Middle"), box(1, 0, 3, 1))]
  sections = ledger.sections(outlines, Overlay(outlines).patches)
  for at, row in sections[0].gardens.rows {
    page = page_of(outlines, row.year)
    expect page.outside_gardens.by_scope()
      == sections.map(section => (section.scope, figures(section.outside_gardens.rows[at])))
    expect page.gardens.by_scope()
      == sections.map(section => (section.scope, figures(section.gardens.rows[at])))
  }
}
