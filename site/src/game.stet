// The game that's being played. Every control changes it through the functions here.
import ./geometry { Point }
import ./tracing
import ./grid { Turn }
import ./playhead { Playhead }
import ./puzzle { Puzzle }
import ./tour
import ./trip { Trip }

pub var trip = Trip(tour.levels[0].puzzle)
pub var playhead = Playhead(Trip(tour.levels[0].puzzle))

pub fn start(puzzle: Puzzle) {
  @trip = Trip(puzzle)
  @playhead = Playhead(@trip)
}

pub fn give(turn: Turn) {
  if @trip.give(turn) { @playhead.chase(@trip) }
}

// Keeps only the first `count` directions.
pub fn rewind(count: Int) {
  if count < 0 or count >= @trip.turns.size { return }
  @trip.rewind(count)
  @playhead.chase(@trip)
}

pub fn undo() { rewind(@trip.turns.size - 1) }

pub fn trace(from: Point, to: Point) {
  tracing.trace(edit @trip, from, to)
  @playhead.chase(@trip)
}

task animate {
  run while not @playhead.is_still()

  is_instant = Window.matches_media("(prefers-reduced-motion: reduce)")
  var last_frame = await Window.next_frame()
  loop {
    now = await Window.next_frame()
    @playhead.advance(if is_instant { 60.0 } else { (now - last_frame) / 1000.0 })
    last_frame = now
  }
}
