// Turns a pointer's path over the map into directions.
import ./geometry { Point, center }
import ./grid { Spot, Turn }
import ./trip { Trip }

// How close the pointer has to come to a junction. It's under half a block, so a hand that shakes
// between two junctions doesn't flip from one to the other.
const reach = 42.0

// The pointer is looked at this often along its path, so a quick stroke misses no junction.
const stride = 20.0

// How far an arrow is from the lead car's junction.
pub const arrow_distance = 37.0

// Follows the pointer along a straight line.
pub fn trace(edit trip: Trip, from: Point, to: Point) {
  strides = (from.distance(to) / stride).ceil().to_int_clamped(1, 200)
  for count in 1..=strides { touch(edit trip, from.mix(to, F64(count) / F64(strides))) }
}

// An arrow stands in each street that the lead car can take, and a tap on it takes that street.
pub fn arrow_at(trip: Trip, point: Point) -> Turn? {
  lead = trip.lead()
  Turn.all.first_where(turn => {
    arrow = center(lead.spot).toward(lead.heading.after(turn), arrow_distance)
    trip.can_give(turn) and arrow.distance(point) <= 22.0
  })
}

// A junction ahead of the lead car adds a direction, and the one behind it takes one back. Out of a
// dead end they're the same junction, and the car drives on.
fn touch(edit trip: Trip, point: Point) {
  if Turn.all.first_where(turn => leads_to(trip, turn, point)) is some(turn) {
    _ = trip.give(turn)
    return
  }

  // A hand that overshoots the picnic or wanders back mustn't spoil a win.
  if trip.turns.is_empty() or trip.outcome() == :solved { return }
  behind = trip.turns.size - 1
  if is_near(trip.journeys[0][behind].spot, point) { trip.rewind(behind) }
}

fn leads_to(trip: Trip, turn: Turn, point: Point) -> Bool {
  trip.can_give(turn) and is_near(trip.destination(turn), point)
}

fn is_near(spot: Spot, point: Point) -> Bool { center(spot).distance(point) <= reach }
