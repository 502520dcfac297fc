import ./gardens { Span }
import ./overlay { Overlay, Role }
import ./shapes { box, outline }

// The territory is a strip 1 meter wide, and each outline is a stretch of it.
type Along = Int where 0 <= it <= 5

fn rows_of(stretches: [(Role, Along, Along)]) -> List<Row> {
  outlines = [outline(:territory, box(0, 0, 4, 1))]
    + stretches.map(((role, west, east)) => outline(role, box(west, 0, east, 1)))
  sections(outlines, Overlay(outlines).patches)[0].rows
}

// Lists the year and the figures of each row, for one square meter that has all of these roles.
fn lines_of(roles: [Role]) -> List<Text> {
  rows_of(roles.map(role => (role, 0, 1))).map(row => {
    "{row.year}: " + row.areas.map(area => "{area.exact()}").join(" ")
  })
}

fn garden(first: Year?, last: Year?) -> Role { :garden(Span { first, last }) }

test "new ground goes by the reports of earlier years, and not this year's" {
  planted: List<Role> = [garden(2010, 2010), garden(2015, 2015), garden(2020, none)]
  expect lines_of(planted + [:clearing(2010), :regrowth(2015), :clearing(2020)])
    == ["2010: 0 1 0 0 1 1", "2015: 0 0 0 1 1 1", "2020: 0 0 1 0 1 0"]
}

test "regrowth that was set aside doesn't make a fallow" {
  expect lines_of([:regrowth(2010), garden(2020, none)]) == ["2020: 0 1 0 0 1 0"]
  expect lines_of([:regrowth(2010), :clearing(2010), garden(2020, none)]) == ["2020: 0 0 0 1 1 0"]
}

test "ground that passes straight to another garden is carried over" {
  expect lines_of([garden(none, 2019), garden(2020, none)])
    == ["2019: 1 0 0 0 1 0", "2020: 1 0 0 0 1 0"]
}

test "the earliest and latest years have a year before and after them" {
  expect lines_of([garden(1000, 9999)]) == ["1000: 0 1 0 0 1 0", "9999: 1 0 0 0 1 1"]
  expect lines_of([garden(none, 1000), garden(9999, none)])
    == ["1000: 1 0 0 0 1 1", "9999: 0 0 1 0 1 0"]
}

type Recent = Year where 2020 <= it <= 2029
type Mark = garden(Recent?, Recent?) | cleared(Recent) | regrown(Recent)

fn Mark.role(self) -> Role {
  match self {
    :garden(a, b) => if gardens.is_in_order(a, b) { garden(a, b) } else { garden(b, a) }
    :cleared(year) => :clearing(year)
    :regrown(year) => :regrowth(year)
  }
}

test "rotation balances" (marked: List<(Mark, Along, Along)>) {
  rows = rows_of(marked.map(((mark, west, east)) => (mark.role(), west, east)))
  figures = rows.map(row => row.areas.map(area => area.rounded()))
  for at, row in figures {
    in_use = row[Int(Column.in_use)]
    expect row[..4].sum() == in_use
    if figures.get(at + 1) is some(next) {
      expect in_use - row[Int(Column.left_fallow)] == next[Int(Column.carried_over)]
    }
  }
}
