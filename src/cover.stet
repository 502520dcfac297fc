// Tells which outlines cover some ground, and which hole takes it away, from the rings around it.
import ./geometry { Ring }
import ./overlay { Outline, Polygon }
import ./windings { Windings }

spec fn ring_count(polygons: [Polygon]) -> Int { polygons.sum(polygon => 1 + polygon.holes.size) }

spec fn rings_before(outlines: [Outline], index: Int) -> Int {
  require 0 <= index <= outlines.size

  outlines[..index].sum(outline => ring_count(outline.polygons))
}

// Rings are numbered in the order that they're given, with a polygon's holes after its outer ring.
spec fn outer_ring(outlines: [Outline], index: Int, part: Int) -> Int {
  opaque

  require 0 <= index < outlines.size, 0 <= part <= outlines[index].polygons.size
  claim result >= 0

  rings_before(outlines, index) + ring_count(outlines[index].polygons[..part])
}

// A polygon covers the ground if its outer ring is the only one of its rings to go around it.
spec fn polygon_covers(polygon: Polygon, outer: Int, windings: Windings) -> Bool {
  windings.has(outer)
    and every hole in outer + 1..=outer + polygon.holes.size { not windings.has(hole) }
}

pub spec fn covers(outlines: [Outline], index: Int, windings: Windings) -> Bool {
  0 <= index < outlines.size and any part, polygon in outlines[index].polygons {
    polygon_covers(polygon, outer_ring(outlines, index, part), windings)
  }
}

// Where a ring came from: the indexes of its outline, its polygon there, and that one's outer ring.
type RingOwner { outline: Size, part: Size, outer: Size }

// The polygon's rings are at their numbers, and it's their owner.
spec fn is_listed(
  outlines: [Outline],
  index: Int,
  part: Int,
  rings: [Ring],
  owners: [RingOwner],
) -> Bool {
  require 0 <= index < outlines.size, 0 <= part < outlines[index].polygons.size

  polygon = outlines[index].polygons[part]
  outer = outer_ring(outlines, index, part)
  outer + polygon.holes.size < min(rings.size, owners.size)
    and rings[outer] == polygon.outer
    and rings[outer + 1..=outer + polygon.holes.size] == polygon.holes
    and every ring in outer..=outer + polygon.holes.size {
      owners[ring].outline == index and owners[ring].part == part and owners[ring].outer == outer
    }
}

// Each ring is one of its owner's.
spec fn are_owners(outlines: [Outline], owners: [RingOwner]) -> Bool {
  every ring, owner in owners {
    owner.outline < outlines.size
      and owner.part < outlines[owner.outline].polygons.size
      and owner.outer == outer_ring(outlines, owner.outline, owner.part)
      and 0 <= ring - owner.outer <= outlines[owner.outline].polygons[owner.part].holes.size
  }
}

pub type RingTable {
  pub readonly outlines: [Outline],
  pub readonly rings: List<Ring>,
  owners: List<RingOwner>,
}
  // It has every ring of every outline, and no others.
  claim every index, outline in @outlines {
    every part in 0..outline.polygons.size { is_listed(@outlines, index, part, @rings, @owners) }
  }
  claim @rings.size == @owners.size and are_owners(@outlines, @owners)

pub fn RingTable.new(outlines: [Outline]) -> RingTable {
  claim result.outlines == outlines

  var rings = List<Ring>(), owners = List<RingOwner>()
  for index, outline in outlines {
    invariant rings.size == owners.size and rings.size == rings_before(outlines, index)
    invariant are_owners(outlines, owners) and are_listed_up_to(outlines, index, 0, rings, owners)

    for part, polygon in outline.polygons {
      invariant rings.size == owners.size and rings.size == outer_ring(outlines, index, part)
      invariant are_owners(outlines, owners)
        and are_listed_up_to(outlines, index, part, rings, owners)

      owners.grow_by(1 + polygon.holes.size, RingOwner { outline: index, part, outer: rings.size })
      rings.push(polygon.outer)
      rings.extend(polygon.holes)
    }
  }

  RingTable { outlines, rings, owners }
}

spec fn are_listed_up_to(
  outlines: [Outline],
  next: Int,
  next_part: Int,
  rings: [Ring],
  owners: [RingOwner],
) -> Bool {
  every index, outline in outlines {
    every part in 0..outline.polygons.size {
      if index < next or (index == next and part < next_part) {
        is_listed(outlines, index, part, rings, owners)
      }
    }
  }
}

// Returns the outlines' indexes, perhaps with repeats.
pub fn RingTable.covering_outlines(self, windings: Windings) -> List<Size> {
  claim every index: Size { result.has(index) == covers(@outlines, index, windings) }

  var covering = List<Size>()
  for at, winding in windings.list {
    // Nothing is listed wrongly, and nothing has been missed so far.
    invariant every index in covering { covers(@outlines, index, windings) }
    invariant every earlier in 0..at {
      ring = windings.list[earlier].ring
      ring < @owners.size
        and (not @is_covering(ring, windings) or covering.has(@owners[ring].outline))
    }

    if @is_covering_at(at, windings) { covering.push(@owners[winding.ring].outline) }
  }

  covering
}

// The ring is the outer one of a polygon that covers the ground.
spec fn RingTable.is_covering(self, ring: Size, windings: Windings) -> Bool {
  owner = @owners.get(ring) else return false
  ring == owner.outer
    and polygon_covers(@outlines[owner.outline].polygons[owner.part], ring, windings)
}

// The windings are in order of ring, so if any of a polygon's holes is there, one comes next.
fn RingTable.is_covering_at(self, at: Size, windings: Windings) -> Bool {
  require at < windings.list.size
  claim windings.list[at].ring < @owners.size
  claim result == @is_covering(windings.list[at].ring, windings)

  ring = windings.list[at].ring
  is_in_hole = windings.list.get(at + 1) is some(next) and @owners[next.ring].outer == ring
  prove if windings.list.get(at + 1) is some(next) { next.ring > ring and windings.has(next.ring) }
  @owners[ring].outer == ring and not is_in_hole
}

// The ring is a hole, and the ground is in it and in its polygon's outer ring, but in none of that
// polygon's other holes.
spec fn RingTable.takes_away(self, ring: Size, windings: Windings) -> Bool {
  owner = @owners.get(ring) else return false
  hole_count = @outlines[owner.outline].polygons[owner.part].holes.size
  ring != owner.outer
    and windings.has(ring)
    and windings.has(owner.outer)
    and every hole in owner.outer + 1..=owner.outer + hole_count {
      hole == ring or not windings.has(hole)
    }
}

// The windings are in order of ring, so a polygon's only hole there comes just after its outer
// ring.
fn RingTable.takes_away_at(self, at: Size, windings: Windings) -> Bool {
  require at < windings.list.size
  claim windings.list[at].ring < @owners.size
  claim result == @takes_away(windings.list[at].ring, windings)

  outer = @owners[windings.list[at].ring].outer
  is_in_later_hole = windings.list.get(at + 1) is some(next) and @owners[next.ring].outer == outer
  prove if windings.list.get(at + 1) is some(next) {
    next.ring > windings.list[at].ring and windings.has(next.ring)
  }

  prove if at > 0 {
    windings.list[at - 1].ring < windings.list[at].ring and windings.has(windings.list[at - 1].ring)
  }

  at > 0 and windings.list[at - 1].ring == outer and not is_in_later_hole
}

// The indexes of a ring's outline, of its polygon there, and of the ring among that polygon's. The
// outer ring is 0.
pub data RingPlace { outline: Size, part: Size, ring: Size }

// What's wrong with an idle ring. A hole comes with its index among its polygon's rings.
pub type RingFault = swallowed_polygon | idle_hole(Size)

pub fn RingPlace.fault(self) -> RingFault {
  if @ring == 0 { :swallowed_polygon } else { :idle_hole(@ring) }
}

// What a ring does to the ground that has been seen so far. An outer ring counts if its polygon
// covers some, and a hole if it takes some away.
data RingEffect { encloses: Bool = false, counts: Bool = false }

// Finds the idle rings, which enclose some ground but never count. It's shown each trapezoid of the
// overlay's own sweep, since another sweep could take as long again.
pub type RingSurvey { table: read RingTable, effects: List<RingEffect> }
  claim @effects.size == @table.owners.size

pub fn RingSurvey.new(table: RingTable) -> RingSurvey {
  claim every effect in result.effects { not effect.encloses and not effect.counts }

  RingSurvey { table, effects: List.filled(table.rings.size, RingEffect {}) }
}

pub fn RingSurvey.add(edit self, windings: Windings) {
  claim every ring, effect in @effects {
    effect.encloses == ((old @effects)[ring].encloses or windings.has(ring))
      and effect.counts
        == ((old @effects)[ring].counts
          or @table.is_covering(ring, windings)
          or @table.takes_away(ring, windings))
  }

  for at, winding in windings.list {
    edit effect = @effects[winding.ring]
    effect.encloses = true
    effect.counts =
      effect.counts or @table.is_covering_at(at, windings) or @table.takes_away_at(at, windings)
  }
}

spec fn RingSurvey.is_idle(self, ring: Int) -> Bool {
  0 <= ring < @effects.size and @effects[ring].encloses and not @effects[ring].counts
}

pub fn RingSurvey.first_idle(self) -> RingPlace? {
  claim (result is none) == every ring in 0..@effects.size { not @is_idle(ring) }
  claim if result is some(idle) {
    idle.outline < @table.outlines.size
      and idle.part < @table.outlines[idle.outline].polygons.size
      and idle.ring <= @table.outlines[idle.outline].polygons[idle.part].holes.size
      and @is_idle(outer_ring(@table.outlines, idle.outline, idle.part) + idle.ring)
  }

  for ring, effect in @effects {
    owner = @table.owners[ring]
    if effect.encloses and not effect.counts {
      return RingPlace { outline: owner.outline, part: owner.part, ring: ring - owner.outer }
    }
  }

  none
}
