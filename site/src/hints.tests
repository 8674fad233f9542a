import ./helpers/trips { lakeside, trip_in, trip_of, turns_of, two_roads }
import ./tour

fn hint_for(drawing: Str, letters: Str) -> Hint? {
  trip = trip_of(drawing, letters)
  next_move(trip, way_home(trip))
}

test "a hint builds on the player's route, even if it isn't the town's own solution" {
  expect way_home(trip_of(lakeside, "RR")).turns == turns_of("RRL")
  expect hint_for(lakeside, "RR") == Hint.go(:left, 1)
  expect hint_for(lakeside, "RRL") is none
}

test "a hint says how far to undo a route that can't be saved" {
  expect hint_for(two_roads, "S") == Hint.undo(1, true)
  expect hint_for(two_roads, "RL") == Hint.undo(1, true)
}

test "a hint undoes only the mistake, when the rest of a detour can be kept" {
  trip = trip_in(2, "SRLSRR")
  expect trip.outcome() == :splashed and trip.in_common_with(trip.puzzle.solution) == 0
  expect way_home(trip).turns == turns_of("SRLSRLR")
}

test "a hint doesn't undo a route that can still win, however hard the rest is to find" {
  trip = trip_in(12, "RRRRSRSLLRRRLRSSLLRRRSRLSLLLR")
  expect next_move(trip, way_home(trip)) == Hint.go(:left, 31)
}

test "a hint undoes only as far as the mistake, however long ago that was" {
  trip = trip_in(7, "SLLLLLLLLLSSSSSSRLRRSLRSSSL")
  expect next_move(trip, way_home(trip)) == Hint.undo(9, true)
}

test "a hint admits it when the search gives up" {
  trip = trip_in(2, "SRLSRR")
  expect next_move(trip, way_home(trip, patience: 0)) == Hint.undo(6, false)
}

test "no search gives up on a route in the tour" (level: u8, wandering: List<Turn>) {
  var trip = Trip(tour.levels[Int(level) % tour.levels.size].puzzle)
  for turn in wandering { _ = trip.give(turn) }
  expect way_home(trip).is_thorough
}

test "hints lead home from any route, and each keeps to the plan of the last" (
  level: u8,
  wandering: List<Turn>,
) {
  var trip = Trip(tour.levels[Int(level) % tour.levels.size].puzzle)
  for turn in wandering { _ = trip.give(turn) }
  plan = way_home(trip)
  while next_move(trip, plan) is some(hint) {
    match hint {
      :go(turn, _) => expect trip.give(turn)
      :undo(count, _) => trip.rewind(trip.turns.size - count)
    }

    expect way_home(trip).turns == plan.turns
  }

  expect trip.outcome() == :solved
}
