import ./history { Category }
import ./shapes { box, outline, ring }

// Returns the exact area that was cleared in just these years, in a territory 10 meters square.
fn cleared_in(years: [Year], reports: [Outline]) -> Text {
  patches = Overlay([outline(:territory, box(0, 0, 10, 10))] + reports).patches
  patch = patches.first_where(patch => patch.ground.history.cleared == years) else return "0"
  "{patch.area.exact()}"
}

test "overlapping reports from one year cover their union" {
  first = outline(:clearing(2020), box(0, 0, 4, 4))
  clockwise = outline(:clearing(2020), box(2, 2, 6, 6).reversed())
  expect cleared_in([2020], [first, clockwise, first]) == "28"
}

test "where slanted outlines overlap, the area is a fraction" {
  reports = [
    outline(:clearing(2022), ring([(0, 0), (1, 2), (0, 2)])),
    outline(:regrowth(2021), box(0, 0, 10, 10)),
    outline(:clearing(2020), ring([(0, 0), (1, 0), (0, 1)])),
  ]
  expect cleared_in([2020, 2022], reports) == "0 1/6"
  expect cleared_in([2020], reports) == "0 1/3"
  expect cleared_in([2022], reports) == "0 5/6"
}

test "ground outside the territory isn't counted" {
  expect cleared_in([2020], [outline(:clearing(2020), box(8, -5, 15, 3))]) == "6"
}

test "a hole only takes ground from its own polygon" {
  holed = outline(:clearing(2020), box(0, 0, 6, 6), [box(1, 1, 3, 3), box(2, 2, 8, 4)])
  expect cleared_in([2020], [holed]) == "25"
  expect cleared_in([2020], [holed, outline(:clearing(2020), box(1, 1, 2, 2))]) == "26"
}

test "a ring that crosses or repeats itself covers all that it goes around, once" {
  bow_tie = ring([(0, 0), (4, 4), (4, 0), (0, 4)])
  expect cleared_in([2020], [outline(:clearing(2020), bow_tie)]) == "8"
  expect cleared_in([2020], [outline(:clearing(2020), box(0, 0, 2, 2) + box(0, 0, 2, 2))]) == "4"
}

test "a territory may have overlapping parts and holes" {
  outlines = [
    outline(:territory, box(0, 0, 10, 10), [box(1, 1, 3, 3)]),
    outline(:territory, box(5, 0, 20, 10)),
    outline(:clearing(2020), box(1, 1, 3, 3)),
    outline(:clearing(2020), box(4, 4, 4, 9)),
    outline(:garden(Span {}), box(4, 4, 9, 9)),
  ]
  expect "{territory_area(outlines).exact()}" == "196"
  expect Overlay(outlines).unused_outlines == [2, 3]
}

// All that any table or warning says of some ground: its category in each year, and whether
// regrowth was set aside then.
fn printed_of(history: History) -> List<(Category, Bool)> {
  List.filled_by(6, at => {
    year = 2020 + at
    is_uncounted = history.cleared.has(year) or history.category(year) is :never_cleared
    (history.category(year), history.regrown.has(year) and is_uncounted)
  })
}

// Time and memory grow with the patches, and n retraced outlines can overlap in 2^n ways.
test "ground is one patch unless something that's printed tells it apart" {
  // There's a square meter for each set of reports that five years can have.
  var outlines: List<Outline> = [outline(:territory, box(0, 0, 1024, 1))]
  var expected = Map<List<(Category, Bool)>, Int>()
  for reports in 0..1024 {
    var history = History {}
    for at in 0..5 {
      if (reports >> at) % 2 == 1 { history.cleared.push(2020 + at) }
      if (reports >> (at + 5)) % 2 == 1 { history.regrown.push(2020 + at) }
    }

    square = box(reports, 0, reports + 1, 1)
    for year in history.cleared { outlines.push(outline(:clearing(year), square)) }
    for year in history.regrown { outlines.push(outline(:regrowth(year), square)) }
    expected.increment(printed_of(history))
  }

  patches = Overlay(outlines).patches
  expect patches.size == expected.size
  for patch in patches {
    expect expected.get(printed_of(patch.ground.history)) == patch.area.rounded()
  }
}
