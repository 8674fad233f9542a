import ./helpers/trips { lakeside, trip_of, turns_of, two_roads }
import ./tour

// Drags through these places, which are counted in blocks, and gives the directions that result.
fn traced(drawing: Str, places: [(F64, F64)]) -> List<Turn> {
  var trip = trip_of(drawing, "")
  points = places.map(((x, y)) => Point { x: 72.0 + x * 100.0, y: 72.0 + y * 100.0 })
  drag(edit trip, points)
  copy trip.turns
}

// Makes one stroke through these points.
fn drag(edit trip: Trip, points: [Point]) {
  var motion = Motion.idle
  for index in 1..points.size {
    trace(edit trip, edit motion, points[index - 1], points[index])
  }
}

test "a route becomes lefts, rights and straight-ons" {
  expect traced(lakeside, [(0.0, 0.0), (1.0, 0.0), (1.0, 1.0), (2.0, 1.0)]) == turns_of("RRL")
}

test "a quick stroke takes in each junction that it crosses" {
  expect traced(lakeside, [(0.0, 0.0), (2.1, 0.2)]) == turns_of("RS")
}

test "dragging back rubs the route out, even from the lake" {
  expect traced(lakeside, [(0.0, 0.0), (3.0, 0.0)]) == turns_of("RSS")
  expect traced(lakeside, [(0.0, 0.0), (3.0, 0.0), (1.0, 0.0)]) == turns_of("R")
}

test "a route can come round to cross itself" {
  lap = [(1.0, 0.0), (1.0, 1.0), (0.0, 1.0), (0.0, 0.0), (1.0, 0.0), (1.0, 1.0)]
  expect traced(two_roads, lap) == turns_of("RRRRR")
}

test "cutting across the grass, or shaking between two junctions, adds nothing" {
  expect traced(lakeside, [(0.0, 0.0), (1.0, 1.0)]).is_empty()
  expect traced(lakeside, [(0.0, 0.0), (0.55, 0.0), (0.45, 0.0), (0.55, 0.0)]).is_empty()
}

const cul_de_sac = """
  +E+-+
    |
    P
  """

test "dragging out of a dead end goes straight on" {
  expect traced(cul_de_sac, [(1.0, 0.0), (2.0, 0.0), (1.0, 0.0), (1.0, 1.0)]) == turns_of("SSL")
}

test "dragging back goes on undoing through a dead end, and can then draw again" {
  in_and_out = [(1.0, 0.0), (2.0, 0.0), (1.0, 0.0)]
  expect traced(cul_de_sac, in_and_out + [(2.0, 0.0)]) == turns_of("S")
  expect traced(cul_de_sac, in_and_out + [(2.0, 0.0), (1.0, 0.0)]).is_empty()
  expect traced(cul_de_sac, in_and_out + [(2.0, 0.0), (1.0, 0.0), (2.0, 0.0), (1.0, 0.0)])
    == turns_of("SS")
}

test "any route can be dragged out, and dragged back" (level: u8, wandering: List<Turn>) {
  puzzle = tour.levels[Int(level) % tour.levels.size].puzzle
  var wanted = Trip(puzzle), trip = Trip(puzzle)
  for turn in wandering { _ = wanted.give(turn) }
  route = wanted.journeys[0].map(car => center(car.spot))
  drag(edit trip, route)
  expect trip.turns == wanted.turns

  // The README's two limits: a win stays, and a drag that starts in a dead end drives out of it.
  drives_out = trip.outcome() == :underway and puzzle.town.is_dead_end(trip.lead().spot)
  if trip.outcome() == :solved or drives_out { return }
  drag(edit trip, route.reversed())
  expect trip.turns.is_empty()
}

test "a win isn't rubbed out" {
  expect traced(lakeside, [(0.0, 0.0), (2.0, 0.0), (2.0, 1.0), (2.0, 0.0)]) == turns_of("RSR")
}
