// The game that's being played. Every control changes it through the functions here.
import ./grid { Turn }
import ./tour
import ./trip { Trip }

pub var trip = Trip(tour.levels[0].puzzle)

pub fn give(turn: Turn) { _ = @trip.give(turn) }

// Keeps only the first `count` directions.
pub fn rewind(count: Int) {
  if 0 <= count < @trip.turns.size { @trip.rewind(count) }
}

pub fn undo() { rewind(@trip.turns.size - 1) }
