// Exact points, edges and trapezoids. x grows to the right, which is east, and y grows upward.
part proofs/geometry

import big { Integer }
import ./area { Area, Fraction }
import ./ratio { Ratio }

// This is well beyond any map grid of the Earth, and keeps every product here within an i128.
pub const max_meters = 100_000_000

pub type Meters = Int where -max_meters <= it <= max_meters
pub data Corner { x: Meters, y: Meters }
pub Corner is Ordered

// The corners of a closed line, in order. The last is joined to the first.
pub type Ring = List<Corner>

const max_scale = 8 * max_meters * max_meters
const max_scaled: i128 = i128(3) * max_meters * max_scale
pub type Scale = Int where 1 <= it <= max_scale
pub type Scaled = i128 where -max_scaled <= it <= max_scaled

// The point (x / scale, y / scale), which is a corner or a place where two edges cross.
pub data Point { x: Scaled, y: Scaled, scale: Scale }

// A coordinate in its lowest terms, so that `==` compares values.
pub data Coordinate { numerator: Scaled, denominator: Scale }

spec fn Coordinate.value(self) -> Ratio {
  Ratio { numerator: @numerator, denominator: @denominator }
}

pub fn Coordinate.fraction(self) -> Fraction {
  Fraction(Integer.from_i128(@numerator), Integer.from_int(@denominator))
}

pub fn Corner.point(self) -> Point { Point { x: @x, y: @y, scale: 1 } }

pub fn Point.easting(self) -> Coordinate {
  common = Int(@x % @scale).gcd(@scale)
  Coordinate { numerator: @x / common, denominator: @scale / common }
}

// Returns the sign of a / a_scale - b / b_scale. Multiplying across could overflow, so it's only
// done to the fractional parts.
fn compare_scaled(a: Scaled, a_scale: Scale, b: Scaled, b_scale: Scale) -> i128 {
  claim never panics
  claim (result < 0) == (a * b_scale < b * a_scale)
  claim (result == 0) == (a * b_scale == b * a_scale)

  if a_scale == b_scale { return (a - b).sign() }

  (a_whole, a_part) = (a.floor_div(a_scale), a.floor_mod(a_scale))
  (b_whole, b_part) = (b.floor_div(b_scale), b.floor_mod(b_scale))
  prove a * b_scale - b * a_scale
    == (a_whole - b_whole) * a_scale * b_scale + a_part * b_scale - b_part * a_scale
  if a_whole != b_whole {
    return if a_whole < b_whole { -1 } else { 1 }
  }

  (a_part * b_scale - b_part * a_scale).sign()
}

// Points are ordered from left to right, and then from bottom to top.
pub fn Point.is_before(self, other: Point) -> Bool {
  claim never panics
  claim result
    == if @x * other.scale == other.x * @scale {
      @y * other.scale < other.y * @scale
    } else {
      @x * other.scale < other.x * @scale
    }

  by_x = compare_scaled(@x, @scale, other.x, other.scale)
  by_x < 0 or (by_x == 0 and compare_scaled(@y, @scale, other.y, other.scale) < 0)
}

pub data Edge { start: Corner, end: Corner } where start < end

fn Edge.run(self) -> Int { @end.x - @start.x }
fn Edge.rise(self) -> Int { @end.y - @start.y }

// Positive if the point is above the edge's line, negative if it's below, and zero if it's on it.
pub fn Edge.side_of(self, point: Point) -> i128 {
  claim never panics

  (point.y - i128(@start.y) * point.scale) * @run()
    - (point.x - i128(@start.x) * point.scale) * @rise()
}

// Positive if `other` is steeper than this edge, and zero if they're parallel. A vertical edge is
// the steepest.
pub fn Edge.turn_to(self, other: Edge) -> Int { @run() * other.rise() - @rise() * other.run() }

// Returns the point where this edge meets one that's less steep, or none if there's no such point.
pub fn Edge.rises_to_meet(self, upper: Edge) -> Point? {
  claim never panics
  claim if result is some(point) { @side_of(point) == 0 and upper.side_of(point) == 0 }

  scale = upper.turn_to(self)
  if scale <= 0 { return none }

  // These say how far along each edge the lines cross, from 0 at its start to `scale` at its end.
  (apart_x, apart_y) = (upper.start.x - @start.x, upper.start.y - @start.y)
  along = upper.run() * apart_y - upper.rise() * apart_x
  along_upper = @run() * apart_y - @rise() * apart_x
  if not (0 <= along <= scale and 0 <= along_upper <= scale) { return none }

  Point {
    x: i128(@start.x) * scale + i128(along) * @run(),
    y: i128(@start.y) * scale + i128(along) * @rise(),
    scale,
  }
}

// The line y = (rise * x + offset) / run, in its lowest terms, so that `==` compares lines.
pub data Line { rise: Int, run: Int, offset: Int } where run > 0

pub fn Edge.line(self) -> Line {
  require @start.x < @end.x

  common = @run().gcd(@rise())
  (run, rise) = (@run() / common, @rise() / common)
  Line { rise, run, offset: @start.y * run - @start.x * rise }
}

spec fn Line.y_at(self, x: Coordinate) -> Ratio {
  Ratio {
    numerator: @rise * x.numerator + @offset * x.denominator,
    denominator: @run * x.denominator,
  }
}

fn Line.scaled_height_at(self, x: Coordinate) -> Integer {
  Integer.from_i128(x.numerator * @rise + i128(@offset) * x.denominator)
}

pub fn Line.height_at(self, x: Coordinate) -> Fraction {
  claim result.value().equals(@y_at(x))

  Fraction(@scaled_height_at(x), Integer.from_i128(i128(@run) * x.denominator))
}

fn Line.is_below_at(self, other: Line, x: Coordinate) -> Bool {
  claim result == @y_at(x).is_below(other.y_at(x))

  own = @scaled_height_at(x).mul_int(other.run)
  others = other.scaled_height_at(x).mul_int(@run)
  proof scaling_keeps_order(own.value(), others.value(), x.denominator)
  own.compare(others) < 0
}

// Nearly every product fits in an i128, which is much quicker than multiplying big integers.
fn product(a: i128, b: i128, c: Int) -> Integer {
  claim result.value() == a * b * c

  if a.checked_mul(b) is some(part) and part.checked_mul(c) is some(whole) {
    return Integer.from_i128(whole)
  }

  Integer.from_i128(a).mul(Integer.from_i128(b)).mul_int(c)
}

// The line's integral from 0 to x, which is x (rise x + 2 offset) / (2 run).
spec fn Line.integral(self, x: Coordinate) -> Ratio {
  Ratio {
    numerator: x.numerator * (@rise * x.numerator + 2 * @offset * x.denominator),
    denominator: 2 * @run * x.denominator * x.denominator,
  }
}

fn Line.add_integral(self, edit area: Area, x: Coordinate, times: Int) {
  claim area.value().equals((old area).value().plus(@integral(x).times(times)))

  height = x.numerator * @rise + i128(2) * @offset * x.denominator
  area.add_fraction(
    product(x.numerator, height, times),
    product(x.denominator, x.denominator, 2 * @run).magnitude,
  )
}

// The sum of the line's heights at two places.
spec fn Line.heights(self, left: Coordinate, right: Coordinate) -> Ratio {
  @y_at(left).plus(@y_at(right))
}

spec fn Line.area_under(self, left: Coordinate, right: Coordinate) -> Ratio {
  ratio.half_product(right.value().minus(left.value()), @heights(left, right))
}

fn Line.add_area_under(self, edit area: Area, left: Coordinate, right: Coordinate, times: Int) {
  claim area.value().equals((old area).value().plus(@area_under(left, right).times(times)))

  @add_integral(edit area, right, times)
  spec middle = area.value()
  @add_integral(edit area, left, -times)
  proof integrals_give_area(self, left, right)
  proof ratio.adds_difference(
    (old area).value(),
    middle,
    area.value(),
    @integral(right),
    @integral(left),
    @area_under(left, right),
    times,
  )
}

// The ground between two lines and two vertical sides. It's a triangle if the lines meet at a side.
pub data Trapezoid { left: Coordinate, right: Coordinate, bottom: Line, top: Line }

// Ground that's inside out has a negative area, which could hide ground that was counted twice.
pub fn Trapezoid.is_inside_out(self) -> Bool {
  claim result
    == (@right.value().is_below(@left.value())
      or @top.y_at(@left).is_below(@bottom.y_at(@left))
      or @top.y_at(@right).is_below(@bottom.y_at(@right)))

  compare_scaled(@right.numerator, @right.denominator, @left.numerator, @left.denominator) < 0
    or @top.is_below_at(@bottom, @left)
    or @top.is_below_at(@bottom, @right)
}

// This is the width times the mean of the two sides' heights.
pub spec fn Trapezoid.area(self) -> Ratio {
  heights = @top.heights(@left, @right).minus(@bottom.heights(@left, @right))
  ratio.half_product(@right.value().minus(@left.value()), heights)
}

// Each corner adds its own fraction, so those of trapezoids that lie side by side cancel out, and
// the sum stays short.
pub fn Trapezoid.add_to(self, edit area: Area, times: Int = 1) {
  claim area.value().equals((old area).value().plus(@area().times(times)))

  @top.add_area_under(edit area, @left, @right, times)
  spec middle = area.value()
  @bottom.add_area_under(edit area, @left, @right, -times)
  proof areas_under_give_area(self)
  proof ratio.adds_difference(
    (old area).value(),
    middle,
    area.value(),
    @top.area_under(@left, @right),
    @bottom.area_under(@left, @right),
    @area(),
    times,
  )
}
