// The drawing runs a little behind the game, so that cars are seen to drive. It never holds the
// game up, and no rule depends on it.
import ./trip { Trip }

const directions_a_second = 2.6

pub type Playhead {
  // The trip that's drawn. After an undo it still has the old directions, to reverse along.
  pub readonly reel: Trip,
  // Counted in directions.
  pub readonly time: F64,
  goal: Int,
}
  claim 0 <= @goal <= @reel.turns.size

// It starts at rest, at the end of the trip.
pub fn Playhead.new(trip: Trip) -> Playhead {
  Playhead { reel: trip, time: F64(trip.turns.size), goal: trip.turns.size }
}

pub fn Playhead.is_still(self) -> Bool { @time == F64(@goal) }

// Heads for the end of this trip, which has to be in the same town.
pub fn Playhead.chase(edit self, trip: Trip) {
  // Whatever was being drawn, it's now bound for exactly this list of directions.
  claim @reel.turns[..@goal] == trip.turns

  in_common = trip.in_common_with(@reel.turns)
  if in_common < trip.turns.size {
    @reel = trip
    @time = min(@time, F64(in_common))
  }

  @goal = trip.turns.size
}

// The further behind it is, the faster it goes.
pub fn Playhead.advance(edit self, seconds: F64) {
  claim identical(self, Playhead { ..old self, time: @time })

  gap = F64(@goal) - @time
  distance = seconds * directions_a_second * if gap < 0.0 { 1.5 - 2.0 * gap } else { max(1.0, gap) }
  @time = if distance >= gap.abs() { F64(@goal) } else { @time + distance * gap / gap.abs() }
}
