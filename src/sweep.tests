import big { Integer }
import ./area { Area, Fraction }
import ./geometry { Corner, Line, max_meters }
import ./shapes { SmallRing, SmallRings, placed }

fn sides(ring: Ring) -> List<(Corner, Corner)> {
  List.filled_by(ring.size, at => (ring[at], ring[(at + 1) % ring.size]))
}

// Counted once for each turn, a ring's trapezoids have to add up to its signed area.
fn expect_shoelace_areas(rings: [Ring]) {
  var areas = List.filled(rings.size, Area.zero())
  slice(rings, (trapezoid, windings) => {
    flipped = Trapezoid { ..trapezoid, bottom: trapezoid.top, top: trapezoid.bottom }
    for winding in windings.list {
      signed = if winding.turns > 0 { trapezoid } else { flipped }
      for _ in 0..winding.turns.abs() { signed.add_to(edit areas[winding.ring]) }
    }
  })

  for at, ring in rings {
    doubled = sides(ring).sum(((a, b)) => a.x * b.y - b.x * a.y)
    expect areas[at].exact() == Fraction(Integer.from_int(doubled), Integer.from_int(2))
  }
}

test "each ring's trapezoids have its exact area" (rings: SmallRings) {
  expect_shoelace_areas(placed(rings, near => near))
}

test "areas stay exact for nearly parallel edges that span the whole grid" (rings: SmallRings) {
  expect_shoelace_areas(placed(rings, near => near.sign() * (max_meters - 3) + near))
}

// Samples are counted in these parts of a meter. No edge on the small grid runs through one.
const parts = 1000

fn turns_around(ring: Ring, x: Int, y: Int) -> Int {
  sides(ring).sum(((a, b)) => {
    side = (b.x - a.x) * (y - a.y * parts) - (b.y - a.y) * (x - a.x * parts)
    Int(a.y * parts < y < b.y * parts and side > 0)
      - Int(b.y * parts < y < a.y * parts and side < 0)
  })
}

fn is_above(line: Line, x: Int, y: Int) -> Bool {
  y * line.run > line.rise * x + line.offset * parts
}

fn holds(trapezoid: Trapezoid, x: Int, y: Int) -> Bool {
  trapezoid.left.numerator * parts < x * trapezoid.left.denominator
    and x * trapezoid.right.denominator < trapezoid.right.numerator * parts
    and is_above(trapezoid.bottom, x, y)
    and not is_above(trapezoid.top, x, y)
}

test "a point in any ring is in one trapezoid, which has its windings" (small: SmallRings) {
  rings = placed(small, near => near)
  var pieces = List<(Trapezoid, List<Winding>)>()
  slice(rings, (trapezoid, windings) => pieces.push((trapezoid, copy windings.list)))

  for x in -2999..3000 by 500 {
    for y in -2989..3000 by 500 {
      expected = List
        .filled_by(rings.size, ring => Winding { ring, turns: turns_around(rings[ring], x, y) })
        .filter(winding => winding.turns != 0)
      found = pieces.filter(piece => holds(piece.0, x, y)).map(piece => piece.1)
      if expected.is_empty() { expect found.is_empty() } else { expect found == [expected] }
    }
  }
}

test "a corner only cuts the trapezoids beside it" {
  var count = 0
  rings: List<SmallRing> = [[(-3, 0), (3, 0), (3, 1), (-3, 1)], [(-1, 2), (1, 2), (0, 3)]]
  slice(placed(rings, near => near), (_, _) => count += 1)
  expect count == 3
}

test "a gap begins where the edge above it does" {
  expect_shoelace_areas(placed([[(0, -1), (-3, 1)], [(-1, 0), (0, 0)]], near => near))
  expect_shoelace_areas(placed([[(-1, 0), (1, 0)], [(0, 2), (0, 1)]], near => near))
}
