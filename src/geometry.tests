fn edge(x1: Meters, y1: Meters, x2: Meters, y2: Meters) -> Edge {
  Edge { start: Corner { x: x1, y: y1 }, end: Corner { x: x2, y: y2 } }
}

test "edges meet where they cross or touch, and not beyond their ends" {
  rising = edge(0, 0, 1, 2)
  expect rising.rises_to_meet(edge(0, 1, 1, 0)) == Point { x: 1, y: 2, scale: 3 }
  expect rising.rises_to_meet(edge(0, 2, 1, 2)) == Point { x: 2, y: 4, scale: 2 }
  expect rising.rises_to_meet(edge(0, 3, 9, 3)) is none
  expect rising.rises_to_meet(edge(-1, 1, 0, 1)) is none
  expect rising.rises_to_meet(rising) is none
}

test "edges along one line have equal lines" {
  expect edge(0, 1, 2, 2).line() == edge(-4, -1, 8, 5).line()
}

test "a trapezoid that ends between whole meters has an exact area" {
  var area = Area.zero()
  Trapezoid {
    left: Corner { x: 0, y: 0 }.point().easting(),
    right: Point { x: 2, y: 4, scale: 6 }.easting(),
    bottom: edge(0, 0, 1, 2).line(),
    top: edge(0, 1, 1, 0).line(),
  }.add_to(edit area)

  expect "{area.exact()}" == "0 1/6"
}

test "a trapezoid is inside out if it runs backward, or a hair past where its lines cross" {
  (rising, falling) = (edge(0, 0, 1, 2).line(), edge(0, 1, 1, 0).line())
  crossing = Coordinate { numerator: 1, denominator: 3 }
  before = Coordinate { numerator: 333_333_333_333_333, denominator: 1_000_000_000_000_000 }
  after = Coordinate { numerator: 333_333_333_333_337, denominator: 1_000_000_000_000_000 }

  closing = Trapezoid { left: before, right: crossing, bottom: rising, top: falling }
  opening = Trapezoid { left: crossing, right: after, bottom: falling, top: rising }
  expect not closing.is_inside_out() and not opening.is_inside_out()
  expect Trapezoid { ..closing, right: after }.is_inside_out()
  expect Trapezoid { ..opening, left: before }.is_inside_out()
  expect Trapezoid { ..closing, left: crossing, right: before }.is_inside_out()
}
