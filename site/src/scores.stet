// The stars that a player has won.
import json { Json }
import ./directions
import ./trip { Trip }

pub type Stars = Int where 0 <= it <= 3

// Par wins three stars, up to half as many directions again wins two, and any solution wins one.
pub fn stars_for(trip: Trip) -> Stars {
  spec given = trip.turns.size
  spec fewest = trip.puzzle.solution.size
  claim (result > 0) == directions.is_solution(trip.puzzle.town, trip.puzzle.cars, trip.turns)
  claim if result > 0 { (result == 3) == (given <= fewest) }
  claim if result > 0 { (result >= 2) == (given - fewest <= fewest / 2) }

  // The page says "None shorter!" at three stars, which is just when that's true.
  claim if result > 0 {
    (result == 3) == directions.none_is_shorter(trip.puzzle.town, trip.puzzle.cars, given)
  }

  if trip.outcome() != :solved { return 0 }
  (count, par) = (trip.turns.size, trip.puzzle.par())
  if count <= par { 3 } else if 2 * count <= 3 * par { 2 } else { 1 }
}

// Finding a shorter way never costs a player a star.
pub proof fn shorter_is_never_worse(short: Trip, long: Trip) {
  require short.puzzle.solution == long.puzzle.solution, short.turns.size <= long.turns.size
  claim if stars_for(short) > 0 { stars_for(short) >= stars_for(long) }
}

// The most stars that have been won in each town, by its `Place.save_key`.
pub data Scores { best: Map<Text, Stars> = Map() }
Scores is Json

pub fn Scores.stars(self, save_key: Str) -> Stars {
  claim result == if @best.has(save_key) { @best[save_key] } else { 0 }

  @best.get(save_key) else 0
}

pub fn Scores.record(edit self, save_key: Str, stars: Stars) {
  claim @stars(save_key) == max(stars, old @stars(save_key))

  // Playing again never costs a star, in this town or any other.
  claim every other, won in old @best { @stars(other) >= won }

  // Nor does it win one anywhere else.
  claim every other: Text {
    other == save_key or @best.get(other) == (old @best).get(other)
  }

  if stars > @stars(save_key) { @best[save_key] = stars }
}
