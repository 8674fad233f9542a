import ./helpers/trips { trip_of, two_roads }
import ./tour

test "no car jumps or spins between one frame and the next" {
  puzzle = tour.levels[each(0..tour.levels.size)].puzzle
  var trip = Trip(puzzle)
  for turn in puzzle.solution { expect trip.give(turn) }
  for index in 0..puzzle.cars.size {
    for frame in 0..puzzle.par() * 20 {
      from = during(trip, index, instant(trip, F64(frame) / 20.0))
      to = during(trip, index, instant(trip, F64(frame + 1) / 20.0))
      expect from.point.distance(to.point) < 18.0 and swing(from.angle, to.angle).abs() < 35.0
    }
  }
}

fn drawn(trip: Trip, index: Int, time: F64) -> List<Text> {
  trail(trip, index, instant(trip, time)).map(corner => corner.svg())
}

test "a trail runs from the car's start, through each junction, to the car" {
  trip = trip_of(two_roads, "RR")
  expect drawn(trip, 0, 0.0) == ["147.0 72.0"]
  expect drawn(trip, 0, 0.5) == ["147.0 72.0", "172.0 72.0", "172.0 97.0"]
  expect drawn(trip, 0, 2.0) == ["147.0 72.0", "172.0 72.0", "172.0 172.0", "97.0 172.0"]
  expect drawn(trip, 1, 1.0) == ["353.0 78.0", "378.0 78.0", "378.0 153.0"]
}

test "every car rests at its own junction, and none hides another" {
  puzzle = tour.levels[each(0..tour.levels.size)].puzzle
  var trip = Trip(puzzle)
  for turn in puzzle.solution {
    expect trip.give(turn)
    cars = trip.cars()
    points = List.filled_by(cars.size, index => resting(puzzle.town, cars, index).point)
    for index, car in cars {
      // Anything under half a block is nearer to this junction than to any other.
      expect points[index].distance(center(car.spot)) < 50.0
      expect points[..index].all(other => other.distance(points[index]) > 15.0)
    }
  }
}

test "a car that waits doesn't move or turn while the others drive" {
  // In Great Tangle, the first right isn't there for Bo or Goldie.
  var trip = Trip(tour.levels[10].puzzle)
  expect trip.give(:right)
  index = each(1, 2)
  expect during(trip, index, instant(trip, 0.5)) == during(trip, index, instant(trip, 0.0))
}
