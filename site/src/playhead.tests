import ./helpers/trips { lakeside, trip_of }

fn settled_on(letters: Str) -> Playhead {
  var playhead = Playhead(trip_of(lakeside, ""))
  playhead.chase(trip_of(lakeside, letters))
  playhead.advance(10.0)
  playhead
}

test "an undo reverses along the old route" {
  var playhead = settled_on("RRL")
  playhead.chase(trip_of(lakeside, "R"))
  playhead.advance(0.01)
  expect 2.0 < playhead.time < 3.0 and playhead.reel == trip_of(lakeside, "RRL")
  playhead.advance(10.0)
  expect playhead.time == 1.0 and playhead.is_still()
}

test "a different turn is driven from where the routes part" {
  var playhead = settled_on("RRL")
  playhead.chase(trip_of(lakeside, "RS"))
  expect playhead.time == 1.0 and playhead.reel == trip_of(lakeside, "RS")
  expect not playhead.is_still()
}
