import ./gardens { Span }
import ./overlay { Overlay, Role }
import ./world { Along, Mark, marked_strip, strip }

fn sections_of(outlines: [Outline]) -> List<Section> {
  sections(outlines, Overlay(outlines).patches)
}

// Lists the year and the figures of each row, for one square meter that has all of these roles.
fn lines_of(roles: [Role]) -> List<Text> {
  sections_of(strip(roles.map(role => (role, 0, 1))))[0].rows.map(row => {
    "{row.year}: " + row.areas.map(area => "{area.exact()}").join(" ")
  })
}

fn garden(first: Year?, last: Year?) -> Role { :garden(Span { first, last }) }

test "new ground goes by the reports of earlier years, and not this year's" {
  planted: List<Role> = [garden(2010, 2010), garden(2015, 2015), garden(2020, none)]
  expect lines_of(planted + [:clearing(2010), :regrowth(2015), :clearing(2020)])
    == ["2010: 0 1 0 0 1 1", "2015: 0 0 0 1 1 1", "2020: 0 0 1 0 1 0"]
}

test "regrowth that was set aside doesn't make a fallow" {
  expect lines_of([:regrowth(2010), garden(2020, none)]) == ["2020: 0 1 0 0 1 0"]
  expect lines_of([:regrowth(2010), :clearing(2010), garden(2020, none)]) == ["2020: 0 0 0 1 1 0"]
}

test "ground that passes straight to another garden is carried over" {
  expect lines_of([garden(none, 2019), garden(2020, none)])
    == ["2019: 1 0 0 0 1 0", "2020: 1 0 0 0 1 0"]
}

test "the earliest and latest years have a year before and after them" {
  expect lines_of([garden(1000, 9999)]) == ["1000: 0 1 0 0 1 0", "9999: 1 0 0 0 1 1"]
  expect lines_of([garden(none, 1000), garden(9999, none)])
    == ["1000: 1 0 0 0 1 1", "9999: 0 0 1 0 1 0"]
}

test "rotation balances" (marked: List<(Mark, Along, Along)>) {
  for section in sections_of(marked_strip(marked)) {
    figures = section.rows.map(row => row.areas.map(area => area.rounded()))
    for at, row in figures {
      in_use = row[Int(Column.in_use)]
      expect row[..4].sum() == in_use
      if figures.get(at + 1) is some(next) {
        expect in_use - row[Int(Column.left_fallow)] == next[Int(Column.carried_over)]
      }
    }
  }
}
