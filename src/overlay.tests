import ./shapes { box, outline, ring }

// Returns the exact area that was cleared in just these years, in a territory 10 meters square.
fn cleared_in(years: [Year], reports: [Outline]) -> Text {
  patches = Overlay([outline(:territory, box(0, 0, 10, 10))] + reports).patches
  patch = patches.first_where(patch => patch.ground.history.cleared == years) else return "0"
  "{patch.area.exact()}"
}

test "overlapping reports from one year cover their union" {
  first = outline(:clearing(2020), box(0, 0, 4, 4))
  clockwise = outline(:clearing(2020), box(2, 2, 6, 6).reversed())
  expect cleared_in([2020], [first, clockwise, first]) == "28"
}

test "where slanted outlines overlap, the area is a fraction" {
  reports = [
    outline(:clearing(2021), ring([(0, 0), (1, 2), (0, 2)])),
    outline(:clearing(2020), ring([(0, 0), (1, 0), (0, 1)])),
  ]
  expect cleared_in([2020, 2021], reports) == "0 1/6"
  expect cleared_in([2020], reports) == "0 1/3"
  expect cleared_in([2021], reports) == "0 5/6"
}

test "ground outside the territory isn't counted" {
  expect cleared_in([2020], [outline(:clearing(2020), box(8, -5, 15, 3))]) == "6"
}

test "a hole only takes ground from its own polygon" {
  holed = outline(:clearing(2020), box(0, 0, 6, 6), [box(1, 1, 3, 3), box(2, 2, 8, 4)])
  expect cleared_in([2020], [holed]) == "25"
  expect cleared_in([2020], [holed, outline(:clearing(2020), box(1, 1, 2, 2))]) == "26"
}

test "a ring that crosses or repeats itself covers all that it goes around, once" {
  bow_tie = ring([(0, 0), (4, 4), (4, 0), (0, 4)])
  expect cleared_in([2020], [outline(:clearing(2020), bow_tie)]) == "8"
  expect cleared_in([2020], [outline(:clearing(2020), box(0, 0, 2, 2) + box(0, 0, 2, 2))]) == "4"
}

test "a territory may have overlapping parts and holes" {
  outlines = [
    outline(:territory, box(0, 0, 10, 10), [box(1, 1, 3, 3)]),
    outline(:territory, box(5, 0, 20, 10)),
    outline(:clearing(2020), box(1, 1, 3, 3)),
    outline(:clearing(2020), box(4, 4, 4, 9)),
    outline(:garden(Span {}), box(4, 4, 9, 9)),
  ]
  expect "{territory_area(outlines).exact()}" == "196"
  expect Overlay(outlines).unused_outlines == [2, 3]
}
