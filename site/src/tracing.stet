// Turns a pointer's path over the map into directions.
import ./geometry { Point, center }
import ./grid { Spot, Turn }
import ./trip { Trip }

// How close the pointer has to come to a junction. It's under half a block, so a hand that shakes
// between two junctions doesn't flip from one to the other.
const reach = 42.0

// The pointer is looked at this often along its path, so a quick stroke misses no junction.
const stride = 20.0

// How far an arrow is from the lead car's junction.
pub const arrow_distance = 37.0

// What a stroke last did to the route. It's `idle` until it has done anything.
pub type Motion = idle | drawing | undoing

// Follows the pointer along a straight line, which is the next piece of a stroke.
pub fn trace(edit trip: Trip, edit motion: Motion, from: Point, to: Point) {
  // A hand that overshoots the picnic or wanders back mustn't spoil a win.
  claim if old trip.outcome() == :solved { identical(trip, old trip) }
  claim trip.puzzle == old trip.puzzle

  strides = (from.distance(to) / stride).ceil().to_int_clamped(1, 200)
  for count in 1..=strides {
    touch(edit trip, edit motion, from.mix(to, F64(count) / F64(strides)))
  }
}

// An arrow stands in each street that the lead car can take, and a tap on it takes that street.
pub fn arrow_at(trip: Trip, point: Point) -> Turn? {
  lead = trip.lead()
  Turn.all.first_where(turn => {
    arrow = center(lead.spot).toward(lead.heading.after(turn), arrow_distance)
    trip.can_give(turn) and arrow.distance(point) <= 22.0
  })
}

// A junction ahead of the lead car adds a direction, and the one behind it takes one back. Out of a
// dead end they're the same junction, so a stroke that was undoing goes on undoing, and any other
// drives on.
fn touch(edit trip: Trip, edit motion: Motion, point: Point) {
  // Once a stroke is undoing, the junction behind always takes back one more direction.
  claim if old motion == :undoing and leads_back(old trip, point) {
    trip.turns == (old trip.turns)[..old trip.turns.size - 1] and motion == :undoing
  }

  ahead = Turn.all.first_where(turn => leads_to(trip, turn, point))
  if leads_back(trip, point) and (ahead is none or motion == :undoing) {
    trip.rewind(trip.turns.size - 1)
    motion = :undoing
  } else if ahead is some(turn) {
    _ = trip.give(turn)
    motion = :drawing
  }
}

fn leads_back(trip: Trip, point: Point) -> Bool {
  if trip.turns.is_empty() or trip.outcome() == :solved { return false }
  is_near(trip.journeys[0][trip.turns.size - 1].spot, point)
}

fn leads_to(trip: Trip, turn: Turn, point: Point) -> Bool {
  trip.can_give(turn) and is_near(trip.destination(turn), point)
}

fn is_near(spot: Spot, point: Point) -> Bool { center(spot).distance(point) <= reach }
