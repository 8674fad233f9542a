// Where each car is drawn.
import ./geometry { Point, angle_of, center }
import ./town { Car, Town }

pub data Pose { point: Point, angle: F64, scale: F64 = 1.0 }

// A car waits just short of its junction, so cars that face different ways don't overlap.
const stop_line = 25.0

// The bays stand in a ring round the blanket, nose in, one for each car.
pub fn bay(town: Town, index: Int, count: Int) -> Pose {
  angle = 225.0 + 360.0 * F64(index) / F64(count)
  Pose { point: center(town.picnic).at_angle(angle, 39.0), angle: angle + 180.0, scale: 0.72 }
}

// The pose of one of the cars while they all stand still. Gathered cars are fanned out like cards.
pub fn resting(town: Town, cars: [Car], index: Int) -> Pose {
  car = cars[index]
  if car.status == :parked { return bay(town, index, cars.size) }
  gathered = F64(cars.count(other => other == car))
  place = F64(cars[..index].count(other => other == car)) - (gathered - 1.0) / 2.0
  setback = if car.status == :afloat or town.is_dead_end(car.spot) { 4.0 } else { stop_line }
  Pose {
    point: center(car.spot)
      .toward(car.heading, -setback)
      .toward(car.heading.after(:right), place * (21.0 - 2.0 * gathered)),
    angle: angle_of(car.heading),
    scale: 1.0 - 0.07 * (gathered - 1.0),
  }
}
