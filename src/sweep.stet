// Slices rings into trapezoids that no edge runs through, by a Bentley-Ottmann sweep.
//
// The sweep visits each corner and crossing from left to right, and then from bottom to top, as if
// its line leaned a little. So a vertical edge needs no special case: it's just the steepest, and
// the trapezoids beside it have no width.
import ./geometry { Coordinate, Edge, Point, Ring, Trapezoid }
import ./windings { Winding, Windings }

// An edge of a ring, with the turns that are gained by crossing it upward.
type Border { edge: Edge, gain: Winding }

// A border that the sweep line crosses, and the ground from there up to the next one.
type Lane {
  border: Border,
  windings: Windings,
  left: Coordinate,  // This is where the lane's unfinished trapezoid began.
}

type Sweep {
  waiting: List<Border>,        // The sweep hasn't reached these. The last one starts first.
  lanes: List<Lane> = [],       // These are in order from the bottom up.
  stops: Heap<Point> = Heap(),  // Ends and crossings that lie ahead, perhaps with repeats.
}

fn borders_of(rings: [Ring]) -> List<Border> {
  var borders = List<Border>()
  for ring, corners in rings {
    for at, from in corners {
      to = corners[(at + 1) % corners.size]
      if from == to { continue }
      (start, end, turns) = if from < to { (from, to, 1) } else { (to, from, -1) }
      borders.push(Border { edge: Edge { start, end }, gain: Winding { ring, turns } })
    }
  }

  borders
}

// Removes and returns the next point at which an edge starts, ends or crosses another.
fn Sweep.next_stop(edit self) -> Point? {
  var next = @waiting.last().map(border => border.edge.start.point())
  if @stops.peek() is some(stop) and not (next is some(start) and start.is_before(stop)) {
    next = stop
  }

  point = try next
  while @stops.peek() is some(stop) and not point.is_before(stop) { @stops.pop(Point.is_before) }
  point
}

// Returns the borders that lead on from the point, from the bottom up. The lanes from `low` to
// `high` are those that reach it.
fn Sweep.take_leaving(edit self, point: Point, low: Int, high: Int) -> List<Border> {
  var leaving = @lanes[low..high].map(lane => lane.border)
  leaving.retain(border => point.is_before(border.edge.end.point()))
  while @waiting.last() is some(border) and not point.is_before(border.edge.start.point()) {
    leaving.push(border)
    @stops.push(border.edge.end.point(), Point.is_before)
    @waiting.pop()
  }

  leaving.sort_with((a, b) => a.edge.turn_to(b.edge) > 0)
  leaving
}

// Ends the trapezoid below lane `upper` at `right`. Returns none if it has no area, or if it's
// outside every ring.
fn Sweep.cut_below(edit self, upper: Int, right: Coordinate) -> Trapezoid? {
  claim if result is some(trapezoid) { not trapezoid.is_inside_out() }

  if upper == 0 { return none }

  left = replace(edit @lanes[upper - 1].left, right)
  if left == right or upper == @lanes.size { return none }
  (bottom, top) = (@lanes[upper - 1].border.edge.line(), @lanes[upper].border.edge.line())
  trapezoid = Trapezoid { left, right, bottom, top }

  // Signed areas still add up if a crossing is missed, so only this would show it. The gaps between
  // rings are checked too, since a gap that's inside out is an overlap.
  if trapezoid.is_inside_out() { panic("the sweep has its edges out of order") }
  if bottom == top or @lanes[upper - 1].windings.list.is_empty() { none } else { trapezoid }
}

// Two edges are neighbors just before they cross, so it's enough to look at each new pair.
fn Sweep.look_for_crossing_below(edit self, upper: Int, reached: Point) {
  if not 0 < upper < @lanes.size { return }

  crossing = @lanes[upper - 1].border.edge.rises_to_meet(@lanes[upper].border.edge) else return
  if reached.is_before(crossing) { @stops.push(crossing, Point.is_before) }
}

fn Sweep.pass<E>(edit self, point: Point, visit: fn(Trapezoid, Windings) fails E) {
  easting = point.easting()
  low = @lanes.partition_point(lane => lane.border.edge.side_of(point) > 0)
  high = @lanes.partition_point(lane => lane.border.edge.side_of(point) >= 0)
  for upper in low..=high {
    if @cut_below(upper, easting) is some(trapezoid) {
      visit(trapezoid, @lanes[upper - 1].windings)
    }
  }

  leaving = @take_leaving(point, low, high)
  var windings = if low == 0 { Windings() } else { @lanes[low - 1].windings }
  var lanes = List<Lane>()
  for border in leaving {
    windings.add(border.gain)
    lanes.push(Lane { border, windings, left: easting })
  }

  @lanes.replace_range(low, high, lanes)
  @look_for_crossing_below(low, point)
  if leaving.size > 0 { @look_for_crossing_below(low + leaving.size, point) }
}

// Visits trapezoids that cover, just once, all the ground that any ring goes around. Rings may
// touch, overlap and cross each other and themselves.
pub fn slice<E>(rings: [Ring], visit: fn(Trapezoid, Windings) fails E) {
  var sweep = Sweep { waiting: borders_of(rings) }
  sweep.waiting.sort_with((a, b) => b.edge.start < a.edge.start)
  while sweep.next_stop() is some(point) { sweep.pass(point, visit) }
}
