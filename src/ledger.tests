import ./overlay { Overlay, Role }
import ./shapes { box, outline }
import ./world { Along, Mark, Recent }

// The model follows each square meter of a small world through the years, one report at a time.
data Rectangle { x1: Along, y1: Along, x2: Along, y2: Along }

fn Rectangle.has(self, x: Int, y: Int) -> Bool {
  min(@x1, @x2) <= x < max(@x1, @x2) and min(@y1, @y2) <= y < max(@y1, @y2)
}

fn Rectangle.drawn(self, role: Role) -> Outline { outline(role, box(@x1, @y1, @x2, @y2)) }

table next_category(before: Category, is_cleared: Bool, is_regrown: Bool) -> Category {
  :never_cleared                | true  | _    => :first_clearing
  :never_cleared                | false | _    => :never_cleared
  :regrowth or :still_regrowing | true  | _    => :repeat_clearing
  :regrowth or :still_regrowing | false | _    => :still_regrowing
  _                             | false | true => :regrowth
  _                             | _     | _    => :still_cleared
}

fn model_category(marks: [Mark], year: Recent) -> Category {
  var category = Category.never_cleared
  for now in 2020..=year {
    category = next_category(category, marks.has(:cleared(now)), marks.has(:regrown(now)))
  }

  category
}

// A garden's two years may have been drawn in either order.
fn model_is_garden(marks: [Mark], year: Int) -> Bool {
  marks.any(mark => match mark {
    :garden(some(a), some(b)) => min(a, b) <= year <= max(a, b)
    :garden(some(first), none) => first <= year
    :garden(none, some(last)) => year <= last
    :garden(none, none) => true
    else => false
  })
}

fn expect_account(table: Table, squares: [List<Mark>], account: Account) {
  is_garden = account == :gardens
  years = List.filled_by(12, at => 2019 + at)  // This runs a year past each end of Recent.
  ever = squares.count(marks => years.any(year => model_is_garden(marks, year) == is_garden))
  expect "{table.area.exact()}" == "{ever}"
  for row in table.rows {
    held = squares.filter(marks => model_is_garden(marks, row.year) == is_garden)
    expect "{row.area().exact()}" == "{held.size}"
    for at, category in Category.all {
      expected = held.count(marks => model_category(marks, row.year) == category)
      expect "{row.areas[at].exact()}" == "{expected}"
    }
  }
}

fn expect_model(territory: Rectangle, marked: [(Mark, Rectangle)]) {
  var squares = List<List<Mark>>()
  for x in 0..5 {
    for y in 0..5 {
      if territory.has(x, y) {
        squares.push(marked.filter(m => m.1.has(x, y)).map(m => m.0))
      }
    }
  }

  outlines = [territory.drawn(:territory)] + marked.map(((mark, shape)) => shape.drawn(mark.role()))
  for section in sections(outlines, Overlay(outlines).patches) {
    included = squares.filter(marks => match section.scope {
      :whole_territory => true
      :named_area(name) => marks.has(if name == "East" { :east } else { :west })
      :outside_named_areas => not marks.has(:east) and not marks.has(:west)
    })

    expect "{section.area.exact()}" == "{included.size}"
    expect_account(section.gardens, included, :gardens)
    expect_account(section.outside_gardens, included, :outside_gardens)
  }
}

test "the ledger agrees with a count of squares" (
  territory: Rectangle,
  marked: List<(Mark, Rectangle)>,
) {
  expect_model(territory, marked)
}

test "the ledger agrees with the model on every five-year history" {
  square = Rectangle { x1: 0, y1: 0, x2: 1, y2: 1 }
  for reports in 0..1024 {
    var marked = List<(Mark, Rectangle)>()
    for at in 0..5 {
      if (reports >> at) % 2 == 1 { marked.push((:cleared(2020 + at), square)) }
      if (reports >> (at + 5)) % 2 == 1 { marked.push((:regrown(2020 + at), square)) }
    }

    expect_model(square, marked)
  }
}

test "there's a section for each name, and a row for each year with a report" {
  roles: List<Role> = [
    :territory,
    :clearing(9999),
    :regrowth(2023),
    :clearing(2023),
    :named_area("West"),
    :clearing(2020),
    :garden(Span { first: 2019, last: 2021 }),
    :named_area("East"),
    :named_area("West"),
  ]
  outlines = roles.map(role => outline(role, box(0, 0, 1, 1)))
  found = sections(outlines, Overlay(outlines).patches)
  expect found.map(section => section.scope)
    == [:whole_territory, :named_area("West"), :named_area("East"), :outside_named_areas]
  for section in found {
    expect section.gardens.rows.map(row => row.year) == [2020, 2023, 9999]
    expect section.outside_gardens.rows.map(row => row.year) == [2020, 2023, 9999]
  }
}
