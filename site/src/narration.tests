import ./helpers { lakeside, trip_of, two_roads }

test "verbs agree with whoever they're about" {
  expect subject([:bo], "is", "are") == "Bo is"
  expect subject([:you], "is", "are") == "You are"
  expect subject([:you, :bo], "is", "are") == "You and Bo are"
  expect subject([:bo, :goldie, :minty], "is", "are") == "Bo, Goldie and Minty are"
}

test "each direction is told from what the cars did" {
  trip = trip_of(two_roads, "RRRRRL")
  expect account(trip, 0) == "Every car on the road obeys."
  expect account(trip, 1) == "Bo parks."
  expect reactions(trip, 2) == [:drove, :finished]
  expect account(trip, 5) == "You park."
}

test "each ending names the right drivers" {
  expect message(trip_of(two_roads, "S")).detail.starts_with("Bo has arrived at the lake.")
  expect message(trip_of(lakeside, "RSS")).detail.starts_with("You have arrived at the lake.")
  expect message(trip_of(two_roads, "RL")).detail.starts_with("Bo is still out")
  expect message(trip_of(lakeside, "RRL")).detail == "That took 3 directions, and nobody got wet."
}
