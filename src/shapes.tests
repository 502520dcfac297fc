// Outlines for the tests of several modules.
import ./geometry { Corner, Meters, Ring }
import ./overlay { Outline, Polygon, Role }

pub fn ring(corners: [(Meters, Meters)]) -> Ring { corners.map(((x, y)) => Corner { x, y }) }

pub fn box(left: Meters, bottom: Meters, right: Meters, top: Meters) -> Ring {
  ring([(left, bottom), (right, bottom), (right, top), (left, top)])
}

pub fn outline(role: Role, outer: Ring, holes: [Ring] = []) -> Outline {
  Outline { role, polygons: [Polygon { outer, holes }] }
}
