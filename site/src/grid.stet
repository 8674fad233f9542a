// The grid that towns are laid out on, and the three things that the satnav can say.

pub table Turn | label: Str    | side: Str      | spoken: Str {
  left         | "Left"        | "on the left"  | "Turn left."
  straight     | "Straight on" | "ahead"        | "Go straight on."
  right        | "Right"       | "on the right" | "Turn right."
}

// North is the top of the map, and y grows downward as it does on a screen.
pub table Heading | dx: Int | dy: Int {
  north           | 0       | -1
  east            | 1       | 0
  south           | 0       | 1
  west            | -1      | 0
}

table clockwise(heading: Heading) -> Heading {
  :north => :east
  :east  => :south
  :south => :west
  :west  => :north
}

pub fn Heading.reversed(self) -> Heading {
  claim result.dx == -@dx and result.dy == -@dy

  clockwise(clockwise(self))
}

// Left and right are the driver's own, so they depend on which way the car faces.
pub fn Heading.after(self, turn: Turn) -> Heading {
  claim if turn == :straight { result == self }
  claim if turn == :left { result.dx == @dy and result.dy == -@dx }
  claim if turn == :right { result.dx == -@dy and result.dy == @dx }

  match turn {
    :left => clockwise(self).reversed()
    :straight => self
    :right => clockwise(self)
  }
}

pub data Spot { x: Int, y: Int }

// The sums wrap so that every spot has four neighbors, even far outside any town. That lets claims
// about driving hold for every spot.
pub fn Spot.next(self, heading: Heading) -> Spot {
  claim if -1000 < @x < 1000 and -1000 < @y < 1000 {
    result.x == @x + heading.dx and result.y == @y + heading.dy
  }

  Spot { x: @x +% heading.dx, y: @y +% heading.dy }
}

// A street is one block long. It's named by its top or left end, so that it has one name from
// either direction.
pub data Street { from: Spot, runs_east: Bool }

pub fn Spot.street(self, heading: Heading) -> Street {
  match heading {
    :east | :south => Street { from: self, runs_east: heading == :east }
    :west | :north => Street { from: @next(heading), runs_east: heading == :west }
  }
}

pub fn Street.heading(self) -> Heading {
  if @runs_east { :east } else { :south }
}

pub fn Street.to(self) -> Spot { @from.next(@heading()) }

pub fn Street.ends_at(self, spot: Spot) -> Bool { @from == spot or @to() == spot }

// The street that leaves a spot joins it to its neighbor, and is the street that leads back.
pub proof fn streets_run_both_ways(spot: Spot, heading: Heading) {
  spec (street, neighbor) = (spot.street(heading), spot.next(heading))
  claim (street.from, street.to()) == (spot, neighbor)
    or (street.from, street.to()) == (neighbor, spot)
  claim neighbor.street(heading.reversed()) == street
}

expect Heading.north.after(:left) == :west
expect Heading.south.after(:left) == :east
expect Heading.west.after(:right) == :north
expect Spot { x: 2, y: 1 }.street(:north) == Spot { x: 2, y: 0 }.street(:south)
