// Where each car is drawn, at rest and on the move.
import ./geometry { Point, angle_of, center }
import ./town { Car, Town }
import ./trip { Trip }

pub data Pose { point: Point, angle: F64, scale: F64 = 1.0 }

// A car waits just short of its junction, so cars that face different ways don't overlap.
const stop_line = 25.0

// The bays stand in a ring round the blanket, nose in, one for each car.
pub fn bay(town: Town, index: Int, count: Int) -> Pose {
  angle = 225.0 + 360.0 * F64(index) / F64(count)
  Pose { point: center(town.picnic).at_angle(angle, 39.0), angle: angle + 180.0, scale: 0.72 }
}

// How a group of gathered cars shares one stop line: how large each is drawn, and how many fit side
// by side.
table huddle(count: Int) -> (F64, Int) {
  1    => (1.0, 1)
  2    => (0.86, 2)
  4    => (0.72, 2)
  else => (0.68, 3)
}

// The pose of one of the cars while they all stand still.
pub fn resting(town: Town, cars: [Car], index: Int) -> Pose {
  car = cars[index]
  if car.status == :parked { return bay(town, index, cars.size) }
  count = cars.count(other => other == car)
  place = cars[..index].count(other => other == car)
  (scale, abreast) = huddle(count)
  row = place / abreast
  across = from_middle(place % abreast, min(abreast, count - row * abreast)) * 24.0 * scale
  back = from_middle(row, count.ceil_div(abreast)) * 43.0 * scale
  setback = if car.status == :afloat or town.is_dead_end(car.spot) { 4.0 } else { stop_line }
  middle = center(car.spot).toward(car.heading, -setback - back)
  Pose {
    point: middle.toward(car.heading.after(:right), across),
    angle: angle_of(car.heading),
    scale,
  }
}

fn from_middle(position: Int, count: Int) -> F64 { F64(position) - F64(count - 1) / 2.0 }

// A moment in a trip: `share` of the way through the direction at position `step`.
pub data Instant { step: Int, share: F64 }

// Time is counted in directions, so 2.5 is halfway through the third.
pub fn instant(trip: Trip, time: F64) -> Instant {
  step = time.floor().to_int_clamped(0, trip.turns.size)
  Instant { step, share: if step == trip.turns.size { 0.0 } else { time - F64(step) } }
}

pub fn during(trip: Trip, index: Int, now: Instant) -> Pose {
  town = trip.puzzle.town
  from = resting(town, trip.cars_after(now.step), index)
  if now.share == 0.0 { return from }
  to = resting(town, trip.cars_after(now.step + 1), index)
  (car, turn) = (trip.journeys[index][now.step], trip.turns[now.step])
  scale = from.scale + (to.scale - from.scale) * now.share
  if not town.can_take(car, turn) {
    return Pose { point: from.point.mix(to.point, now.share), angle: from.angle, scale }
  }

  // It steers through the junction first, and then into its bay or round a turning circle.
  way = car.heading.after(turn)
  junction = center(car.spot)
  Pose {
    point: curve(from.point, junction, junction.toward(way, 25.0), to.point, now.share),
    angle: from.angle
      + swing(from.angle, angle_of(way)) * ease(now.share / 0.6)
      + swing(angle_of(way), to.angle) * ease((now.share - 0.6) / 0.4),
    scale,
  }
}

// A point on a cubic Bézier curve.
fn curve(a: Point, b: Point, c: Point, d: Point, share: F64) -> Point {
  (ab, bc, cd) = (a.mix(b, share), b.mix(c, share), c.mix(d, share))
  ab.mix(bc, share).mix(bc.mix(cd, share), share)
}

// The shorter way round from one angle to another.
fn swing(from: F64, to: F64) -> F64 { to - from - 360.0 * ((to - from) / 360.0).round() }

fn ease(share: F64) -> F64 {
  part = share.clamp(0.0, 1.0)
  part * part * (3.0 - 2.0 * part)
}

// The corners of the line that a car has left behind it. Each car's line is shifted by its own
// amount, as on a subway map, so that they all show where they share a street.
pub fn trail(trip: Trip, index: Int, now: Instant) -> List<Point> {
  stops = trip.journeys[index]
  lane = F64((index + 1) / 2) * if index % 2 == 0 { -6.0 } else { 6.0 }
  var corners: List<Point> = [center(stops[0].spot).toward(stops[0].heading, -stop_line)]
  for step in 0..now.step {
    if stops[step + 1] != stops[step] { corners.push(center(stops[step].spot)) }
  }

  // The line ends under the car, which is short of its junction until it drives on.
  here = stops[now.step]
  next = stops.get(now.step + 1) else here
  gone = if next == here { -stop_line } else { now.share * geometry.block - stop_line }
  if gone > 0.0 {
    corners.push(center(here.spot))
    corners.push(center(here.spot).mix(center(next.spot), gone / geometry.block))
  } else if corners.last() is some(last) and corners.size > 1 {
    corners.push(center(here.spot).mix(last, -gone / geometry.block))
  }

  corners.map(corner => corner.plus(Point { x: lane, y: lane }))
}
