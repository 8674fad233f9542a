import ./grid { Heading, Spot }
import ./helpers/trips { lakeside, trip_of, two_roads }
import ./sketch

test "verbs agree with whoever they're about" {
  expect subject([:bo], "is", "are") == "Bo is"
  expect subject([:you], "is", "are") == "You are"
  expect subject([:you, :bo], "is", "are") == "You and Bo are"
  expect subject([:bo, :goldie, :minty], "is", "are") == "Bo, Goldie and Minty are"
}

test "each direction is told from what the cars did" {
  trip = trip_of(two_roads, "RRRRRL")
  expect account(trip, 0) == "Every car on the road obeys."
  expect account(trip, 1) == "Bo parks."
  expect reactions(trip, 2) == [:drove, :finished]
  expect account(trip, 5) == "You park."
}

test "each ending names the right drivers" {
  expect message(trip_of(two_roads, "S")).detail.starts_with("Bo has arrived at the lake.")
  expect message(trip_of(lakeside, "RSS")).detail.starts_with("You have arrived at the lake.")
  expect message(trip_of(two_roads, "RL")).detail.starts_with("Bo is still out")
  expect message(trip_of(lakeside, "RRL")).detail == "That took 3 directions, and nobody got wet."
}

test "a car that floats is told apart from one that parks" {
  trip = trip_of(two_roads, "S")
  expect reactions(trip, 0) == [:drove, :splashed] and account(trip, 0) == "Bo floats away."
}

fn announced(drawing: Str, letters: Str) -> Text { announcement(trip_of(drawing, letters)) }

test announced {
  lakeside, "R"   => "Turn right."
  lakeside, "RS"  => "Go straight on."
  lakeside, "RRL" => "Turn left. Everyone has arrived."
  two_roads, "RL" => "Turn left. You parked too soon."
  two_roads, "S"  => "Go straight on. Bo has arrived at the lake."
}

test "the lake is on the driver's own left or right" {
  town = sketch.read("""
      ~
      |
    P-+-~
      |
      +
    """).town
  (heading, warning, choices) = each(
    (Heading.north, "Lake ahead and on the right!", "Can go left."),
    (:east, "Lake on the left and ahead!", "Can go right."),
    (:south, "Lake on the left!", "Can go straight or right."),
    (:west, "Lake on the right!", "Can go left or straight."),
  )

  car = Car { spot: Spot { x: 1, y: 1 }, heading }
  expect hazard(town, car) == warning and prospects(town, car) == choices
}

test "a hint to undo says so if it may be more than is needed" {
  expect advice(:undo(2, true)).detail == "Undo 2 directions, and ask me again."
  expect advice(:undo(2, false)).detail
    == "I couldn't try every way. Undo 2 directions to get back to one that I know."
}

test "a new direction is always spoken, whatever was undone with it" (
  first: List<Turn>,
  undos: u8,
  second: List<Turn>,
) {
  var before = trip_of(two_roads, "")
  for turn in first { _ = before.give(turn) }
  var now = copy before
  now.rewind(Int(undos) % (before.turns.size + 1))
  for turn in second { _ = now.give(turn) }
  if now.turns == before.turns { return }
  is_only_shorter = before.turns.starts_with(now.turns)
  expect remark(before, now) == if is_only_shorter { "Recalculating." } else { announcement(now) }
}
