// Where things are on the map, in the drawing's own units.
import math { tau }
import ./grid { Heading, Spot }
import ./town { Town }

// The distance from one junction to the next, and the border round the outermost ones.
pub const block = 100.0
const margin = 72.0

pub data Point { x: F64, y: F64 }

pub fn Point.plus(self, other: Point) -> Point { Point { x: @x + other.x, y: @y + other.y } }

pub fn Point.toward(self, heading: Heading, distance: F64) -> Point {
  Point { x: @x + F64(heading.dx) * distance, y: @y + F64(heading.dy) * distance }
}

// An angle is in degrees, clockwise from north.
pub fn Point.at_angle(self, angle: F64, distance: F64) -> Point {
  radians = angle * tau / 360.0
  Point { x: @x + radians.sin() * distance, y: @y - radians.cos() * distance }
}

// The point that's `share` of the way from this one to the other.
pub fn Point.mix(self, other: Point, share: F64) -> Point {
  Point { x: @x + (other.x - @x) * share, y: @y + (other.y - @y) * share }
}

pub fn Point.distance(self, other: Point) -> F64 { (other.x - @x).hypot(other.y - @y) }

// As it's written in a path or a transform.
pub fn Point.svg(self) -> Text { "{@x.to_fixed(1)} {@y.to_fixed(1)}" }

pub fn center(spot: Spot) -> Point {
  Point { x: margin + F64(spot.x) * block, y: margin + F64(spot.y) * block }
}

pub fn angle_of(heading: Heading) -> F64 { F64(Int(heading)) * 90.0 }

// The map's bottom right corner.
pub fn extent(town: Town) -> Point {
  center(Spot { x: town.width - 1, y: town.height - 1 }).plus(Point { x: margin, y: margin })
}

// A path with a separate straight stroke for each pair of points.
pub fn strokes(pairs: [(Point, Point)]) -> Text {
  pairs.map(((from, to)) => "M{from.svg()}L{to.svg()}").join("")
}
