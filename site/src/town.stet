// A town, and what one car does there when it hears one direction.
import ./grid { Heading, Spot, Street, Turn }

// Every spot that a street reaches is a junction, unless it's the picnic or part of the lake.
pub data Town { width: Int, height: Int, streets: Set<Street>, lake: Set<Spot>, picnic: Spot }

// Where the picnic is in a draft that hasn't got one yet. It's so far off the map that no street
// leads there, and no tree has to keep clear of its lawn.
pub const nowhere = Spot { x: -9, y: -9 }

pub fn Town.has_picnic(self) -> Bool { @picnic != nowhere }

pub type Status = driving | parked | afloat

// A car that's driving waits at the junction `spot`, and faces `heading`.
pub data Car { spot: Spot, heading: Heading, status: Status = :driving }

pub fn Town.has_street(self, spot: Spot, heading: Heading) -> Bool {
  @streets.has(spot.street(heading))
}

// The headings in which a street leaves this spot.
pub fn Town.exits(self, spot: Spot) -> List<Heading> {
  Heading.all.filter(heading => @has_street(spot, heading))
}

pub fn Town.can_take(self, car: Car, turn: Turn) -> Bool {
  claim result
    == (car.status == :driving and @streets.has(car.spot.street(car.heading.after(turn))))

  car.status == :driving and @has_street(car.spot, car.heading.after(turn))
}

fn Town.has_way_on(self, car: Car) -> Bool {
  @can_take(car, :left) or @can_take(car, :straight) or @can_take(car, :right)
}

// The car that has just driven up to `spot`. A dead end has a turning circle, which swings the car
// round to face the way out.
pub fn Town.arrive(self, spot: Spot, heading: Heading) -> Car {
  car = Car { spot, heading }
  if @lake.has(spot) { return Car { ..car, status: :afloat } }
  if spot == @picnic { return Car { ..car, status: :parked } }
  if @has_way_on(car) { car } else { Car { spot, heading: heading.reversed() } }
}

// Where a car is after it has handled one direction.
pub fn Town.obey(self, car: Car, turn: Turn) -> Car {
  spec way = car.heading.after(turn)
  spec moves = @can_take(car, turn)

  // An impossible turn leaves the car waiting, and a possible one takes it exactly one block.
  claim if not moves { result == car }
  claim if moves { result.spot == car.spot.next(way) }

  // It's afloat only in the lake, and parked only at the picnic.
  claim if moves { (result.status == :afloat) == @lake.has(result.spot) }
  claim if moves {
    (result.status == :parked) == (result.spot == @picnic and not @lake.has(result.spot))
  }

  // It faces the way that it drove, unless it has met a dead end.
  spec has_no_way_on = every next: Turn { not @has_street(result.spot, way.after(next)) }
  claim if moves and result.status == :driving {
    result.heading == if has_no_way_on { way.reversed() } else { way }
  }

  // No direction can strand a car at a junction that it could never leave.
  claim if moves and result.status == :driving {
    any next: Turn { @can_take(result, next) }
  }

  if not @can_take(car, turn) { return car }
  heading = car.heading.after(turn)
  @arrive(car.spot.next(heading), heading)
}

// Every spot in the town, in reading order.
pub fn Town.spots(self) -> List<Spot> {
  List.filled_by(@width * @height, index => Spot { x: index % @width, y: index / @width })
}

pub fn Town.junctions(self) -> List<Spot> {
  @spots().filter(spot => spot != @picnic and not @lake.has(spot) and @exits(spot).size > 0)
}

pub fn Town.is_dead_end(self, spot: Spot) -> Bool { @exits(spot).size == 1 }
