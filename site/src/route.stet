// A route in one town: its trip, the directions that can be put back, and whether it earns stars.
import ./grid { Turn }
import ./scores { Stars }
import ./trip { Trip }

pub type Route {
  pub readonly trip: Trip,
  // The trip's directions, and then whatever has been taken off since it last went a new way.
  pub readonly drawn: List<Turn>,
  // A win that came in a link earns no stars. This lasts until the player steers to a win.
  pub readonly is_shared_win: Bool,
}
  claim @trip.in_common_with(@drawn) == @trip.turns.size

// It has nothing to put back.
pub fn Route.new(take trip: Trip, is_shared_win: Bool = false) -> Route {
  Route { drawn: trip.turns, trip, is_shared_win }
}

// The route once its trip is `next`. If that goes a new way, nothing is left to put back.
pub fn Route.moved_to(self, take next: Trip) -> Route {
  drawn = if next.in_common_with(@drawn) < next.turns.size { next.turns } else { @drawn }
  Route { drawn, trip: next, is_shared_win: @is_shared_win }
}

// The same, where the player has steered. A win that they steer to is their own.
pub fn Route.steered_to(self, take next: Trip) -> Route {
  if next.outcome() == :solved { Route(next) } else { @moved_to(next) }
}

pub fn Route.taken_off(self) -> Int { @drawn.size - @trip.turns.size }

// The trip with every direction put back.
pub fn Route.whole(self) -> Trip { Trip.along(@trip.puzzle, @drawn) }

// What a trip along this route earns. The stars that are shown and recorded all come from here.
pub fn Route.stars_for(self, driven: Trip) -> Stars {
  if @is_shared_win { 0 } else { scores.stars_for(driven) }
}
