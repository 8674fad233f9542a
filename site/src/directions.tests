import ./helpers/trips { lakeside, turns_of }
import ./sketch

test "a journey has a stop for each direction, even one that the car waits out" {
  drawn = sketch.read(lakeside)
  stops = journey(drawn.town, drawn.cars[0], turns_of("LRRL"))
  expect stops.map(car => (car.spot.x, car.spot.y)) == [(0, 0), (0, 0), (1, 0), (1, 1), (2, 1)]
}

test "a list solves a town only if it parks everyone, and can be traced" {
  drawn = sketch.read(lakeside)
  expect solves(drawn.town, drawn.cars, turns_of(each("RSR", "RRL")))

  // The first is too short. The others park both cars, but the lead can't take one of their turns.
  expect not solves(drawn.town, drawn.cars, turns_of(each("RS", "LRSR", "RSRS")))
}

test "a list that floats a car is no solution" {
  drawn = sketch.read("""
    +E+-+>+-~
      | | |
      +-P-+
    """)
  expect solves(drawn.town, drawn.cars[..1], turns_of("SR"))
  expect not solves(drawn.town, drawn.cars, turns_of("SR"))
}

test "a corner gathers a car that's ahead and one that's behind" {
  drawn = sketch.read("""
    +E+-+>+
          |
          +-P
    """)
  ends = drawn.cars.map(car => journey(drawn.town, car, turns_of("SS"))[2])
  expect drawn.cars[0] != drawn.cars[1] and ends[0] == ends[1]
}
