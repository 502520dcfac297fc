// Outlines for the tests of several modules.
import ./geometry { Corner, Meters, Ring }
import ./overlay { Outline, Polygon, Role }

// On a grid this small, edges often touch, overlap and meet several at a point.
pub type Near = Int where -3 <= it <= 3
pub type SmallRing = List<(Near, Near)> where it.size <= 8
pub type SmallRings = List<SmallRing> where it.size <= 6

pub fn ring(corners: [(Meters, Meters)]) -> Ring { corners.map(((x, y)) => Corner { x, y }) }

pub fn box(left: Meters, bottom: Meters, right: Meters, top: Meters) -> Ring {
  ring([(left, bottom), (right, bottom), (right, top), (left, top)])
}

pub fn outline(role: Role, outer: Ring, holes: [Ring] = []) -> Outline {
  Outline { role, polygons: [Polygon { outer, holes }] }
}

pub fn placed(rings: [SmallRing], place: fn(Near) -> Int) -> List<Ring> {
  rings.map(corners => corners.map(((x, y)) => Corner { x: place(x), y: place(y) }))
}
