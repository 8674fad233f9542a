import random
import ./grid { Heading, Spot, Street }
import ./helpers/plain_search { fewest_directions }
import ./helpers/trips { lakeside, turns_of }
import ./places
import ./sketch

fn solve(drawing: Str, patience: Int = 1000) -> Puzzle? {
  drawn = sketch.read(drawing)
  Puzzle.solve(drawn.town, drawn.cars, patience: patience)
}

test "a town comes with a shortest solution" { expect solve(lakeside)?.solution == turns_of("RSR") }

test "a town isn't offered if the search gives up" { expect solve(lakeside, patience: 2) is none }

test "a town isn't offered if the lead's only way out floats someone" {
  expect solve("""
    +E+-P

    +>+-~
      |
      +
    """)
    is none
}

test "a town isn't offered if the lead has to park before the others can" {
  expect solve("+>+-+E+-P") is none
  expect solve("+E+-+>+-P")?.solution == turns_of("SSS")
}

test "a town isn't offered if someone starts at the picnic or in the lake" {
  drawn = sketch.read("+E+-+>P ~")
  expect Puzzle.solve(drawn.town, drawn.cars[..1]) is not none
  expect Puzzle.solve(drawn.town, drawn.cars) is none

  // This car would drive up the slipway and park, though it's drawn in the water.
  wading = sketch.read("~-+-P").town
  expect Puzzle.solve(wading, [Car { spot: Spot { x: 0, y: 0 }, heading: :east }]) is none
}

// A small town with no care taken over it, which may well have no solution.
fn jumble(seed: Int) -> (Town, List<Car>) {
  var rng = random.new(seed)
  spots = List.filled_by(9, index => Spot { x: index % 3, y: index / 3 })
  var streets = Set<Street>()
  for spot in spots {
    for heading in [Heading.east, Heading.south] {
      if spots.has(spot.next(heading)) and rng.chance(0.85) { streets.add(spot.street(heading)) }
    }
  }

  places = rng.sample(spots, 5)
  town = Town { width: 3, height: 3, streets, lake: Set.of(places[..1]), picnic: places[1] }
  (town, places[2..].map(spot => town.arrive(spot, Heading.all[rng.below(4)])))
}

// Tries every traceable list, with none of the search's shortcuts.
fn has_solution_within(town: Town, cars: [Car], length: Int) -> Bool {
  if cars.all(car => car.status == :parked) { return true }
  length > 0 and Turn.all.any(turn => {
    town.can_take(cars[0], turn)
      and has_solution_within(town, cars.map(car => town.obey(car, turn)), length - 1)
  })
}

test "the search agrees with trying every list" {
  var solved = 0
  for seed in 0..200 {
    (town, cars) = jumble(seed)
    if Puzzle.solve(town, cars) is some(puzzle) {
      solved += 1
      expect not has_solution_within(town, cars, puzzle.par() - 1)
    } else {
      expect not has_solution_within(town, cars, 12)
    }
  }

  expect 50 < solved < 190
}

test "no list beats par in the tour, or in daily and new towns" {
  set_time_limit(2m)
  number = each(1..=12)
  for slug in [
    "town-{number}",
    "daily-2027-{number.zero_pad(2)}-08",
    "hamlet-{number}",
    "city-{number}",
  ] {
    puzzle = places.parse(slug)?.level()?.puzzle else panic("there's no {slug}")
    expect fewest_directions(puzzle.town, puzzle.cars) == puzzle.par()
  }
}
