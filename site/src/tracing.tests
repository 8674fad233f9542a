import ./helpers { lakeside, trip_of, turns_of, two_roads }

// Drags through these places, which are counted in blocks, and gives the directions that result.
fn traced(drawing: Str, places: [(F64, F64)]) -> List<Turn> {
  var trip = trip_of(drawing, "")
  points = places.map(((x, y)) => Point { x: 72.0 + x * 100.0, y: 72.0 + y * 100.0 })
  for index in 1..points.size { trace(edit trip, points[index - 1], points[index]) }
  copy trip.turns
}

test "a route becomes lefts, rights and straight-ons" {
  expect traced(lakeside, [(0.0, 0.0), (1.0, 0.0), (1.0, 1.0), (2.0, 1.0)]) == turns_of("RRL")
}

test "a quick stroke takes in each junction that it crosses" {
  expect traced(lakeside, [(0.0, 0.0), (2.1, 0.2)]) == turns_of("RS")
}

test "dragging back rubs the route out, even from the lake" {
  expect traced(lakeside, [(0.0, 0.0), (3.0, 0.0)]) == turns_of("RSS")
  expect traced(lakeside, [(0.0, 0.0), (3.0, 0.0), (1.0, 0.0)]) == turns_of("R")
}

test "a route can come round to cross itself" {
  lap = [(1.0, 0.0), (1.0, 1.0), (0.0, 1.0), (0.0, 0.0), (1.0, 0.0), (1.0, 1.0)]
  expect traced(two_roads, lap) == turns_of("RRRRR")
}

test "cutting across the grass, or shaking between two junctions, adds nothing" {
  expect traced(lakeside, [(0.0, 0.0), (1.0, 1.0)]).is_empty()
  expect traced(lakeside, [(0.0, 0.0), (0.55, 0.0), (0.45, 0.0), (0.55, 0.0)]).is_empty()
}

test "dragging out of a dead end goes straight on" {
  drawing = """
    +E+-+
      |
      P
    """
  expect traced(drawing, [(1.0, 0.0), (2.0, 0.0), (1.0, 0.0), (1.0, 1.0)]) == turns_of("SSL")
}

test "a win isn't rubbed out" {
  expect traced(lakeside, [(0.0, 0.0), (2.0, 0.0), (2.0, 1.0), (2.0, 0.0)]) == turns_of("RSR")
}
