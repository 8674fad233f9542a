// Chooses the houses, trees and ducks for a town. They're only for show, so they keep off the
// streets, and a town always gets the same ones.
import random { Rng }
import ./geometry { Point, block, center }
import ./grid { Heading, Spot }
import ./town { Town }

// `room` is how far the thing reaches from its middle.
pub table Kind | room: F64 {
  house        | 24.0
  tree         | 15.0
  flowers      | 7.0
  wave         | 12.0
  duck         | 10.0
}

// `variety` picks a color, a size or a way to face.
pub data Feature { kind: Kind, point: Point, variety: Int }

// A draft has a `seed` of its own, so that its trees don't all move at each edit.
pub fn features(town: Town, seed: Int? = none) -> List<Feature> {
  var rng = random.new(seed else (town.streets.size * 1000 + town.picnic.x * 10 + town.picnic.y))
  var placed = List<Feature>()
  for spot in town.spots() {
    middle = center(spot).plus(Point { x: block / 2.0, y: block / 2.0 })
    if spot.x < town.width - 1 and spot.y < town.height - 1 and rng.chance(0.8) {
      plant(edit placed, town, Feature { kind: :house, point: middle, variety: rng.below(12) })
    }
  }

  scatter(edit placed, edit rng, town, :tree, town.width * town.height * 9)
  scatter(edit placed, edit rng, town, :flowers, town.width * town.height * 5)
  for index, spot in town.lake.keys() {
    // A slipway or a floating car may be in the middle of the spot, so these stay at its corners.
    kind = if index % 3 == 1 { Kind.duck } else { Kind.wave }
    corner = 45.0 + 90.0 * F64(rng.below(4))
    placed.push(Feature {
      kind,
      point: center(spot).at_angle(corner, 36.0),
      variety: rng.below(12),
    })
  }

  placed
}

fn scatter(edit placed: List<Feature>, edit rng: Rng, town: Town, kind: Kind, tries: Int) {
  corner = geometry.extent(town)
  for _ in 0..tries {
    point = Point { x: rng.float() * corner.x, y: rng.float() * corner.y }
    plant(edit placed, town, Feature { kind, point, variety: rng.below(12) })
  }
}

fn plant(edit placed: List<Feature>, town: Town, feature: Feature) {
  (point, room) = (feature.point, feature.kind.room)
  is_crowded = placed.any(other => other.point.distance(point) < 0.85 * (room + other.kind.room))
  if not is_crowded and clearance(town, point) >= room { placed.push(feature) }
}

// How far it is from a point to the nearest curb, shore or edge of the picnic lawn.
fn clearance(town: Town, point: Point) -> F64 {
  var least = center(town.picnic).distance(point) - 59.0
  for street in town.streets {
    least = min(least, distance_to_box(point, center(street.from), center(street.to())) - 24.0)
  }

  for spot in town.junctions() {
    if town.is_dead_end(spot) { least = min(least, center(spot).distance(point) - 34.0) }
  }

  for spot in town.lake {
    from =
      center(spot).toward(:west, reach(town, spot, :west)).toward(:north, reach(town, spot, :north))
    to = center(spot)
      .toward(:east, reach(town, spot, :east))
      .toward(:south, reach(town, spot, :south))
    least = min(least, distance_to_box(point, from, to) - 70.0)
  }

  least
}

// How far the middle of the lake goes on from one of its spots.
fn reach(town: Town, spot: Spot, way: Heading) -> F64 {
  if is_open_water(town, spot.next(way)) { block / 2.0 } else { 0.0 }
}

// The lake runs off the edge of the map wherever it touches it.
pub fn is_open_water(town: Town, spot: Spot) -> Bool {
  town.lake.has(spot) or not (0 <= spot.x < town.width and 0 <= spot.y < town.height)
}

fn distance_to_box(point: Point, top_left: Point, bottom_right: Point) -> F64 {
  point.distance(Point {
    x: point.x.clamp(top_left.x, bottom_right.x),
    y: point.y.clamp(top_left.y, bottom_right.y),
  })
}
