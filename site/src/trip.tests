import ./helpers/trips { lakeside, puzzle_of, trip_of, turns_of, two_roads }

test "a trip ends in the lake, or with someone left behind, or at the picnic" {
  expect trip_of(two_roads, "").outcome() == :underway
  expect trip_of(two_roads, "S").outcome() == :splashed
  expect trip_of(two_roads, "RL").outcome() == :left_behind
  expect trip_of(lakeside, "RRL").outcome() == :solved
}

test "a trip that's over takes no more directions" {
  var trip = trip_of(two_roads, each("S", "RL"))
  expect not trip.give(each(Turn.left, Turn.straight, Turn.right))
}

test "a turn that the lead can't take is refused, even if another car could" {
  var trip = trip_of(lakeside, "")
  expect not trip.give(:straight)
  expect trip.turns.is_empty()
}

test "rewinding puts every car back" {
  var trip = trip_of(lakeside, "RRL")
  trip.rewind(1)
  expect trip == trip_of(lakeside, "R")
}

test "a puzzle's own solution can be played" {
  var trip = Trip(puzzle_of(lakeside))
  for turn in copy trip.puzzle.solution { expect trip.give(turn) }
  expect trip.outcome() == :solved and trip.turns == turns_of("RSR")
}
