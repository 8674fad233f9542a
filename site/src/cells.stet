// The parts of a draft's map that a tool can be used on.
import ./geometry { Point, center }
import ./grid { Heading, Spot, Street }
import ./layout { Layout }

pub type Cell = spot(Spot) | street(Street)

// Each spot, followed by the streets to its right and below it, whether they're open or not.
pub fn all(layout: Layout) -> List<Cell> {
  layout.town()
    .spots()
    .flat_map(it => [Cell.spot(it), Cell.street(it.street(:east)), Cell.street(it.street(:south))])
    .filter(cell => cell.is_in(layout))
}

pub fn Cell.is_in(self, layout: Layout) -> Bool {
  match self {
    :spot(spot) => layout.parts.has_spot(spot)
    :street(street) => layout.parts.has_room_for(street)
  }
}

pub fn Cell.middle(self) -> Point {
  match self {
    :spot(spot) => center(spot)
    :street(street) => center(street.from).mix(center(street.to()), 0.5)
  }
}

// Where an arrow key leads. Across a street, that's the next one that runs the same way.
pub fn Cell.next(self, heading: Heading) -> Cell {
  match self {
    :spot(spot) => :street(spot.street(heading))
    :street(street) if heading == street.heading() => :spot(street.to())
    :street(street) if heading == street.heading().reversed() => :spot(street.from)
    :street(street) => :street(Street { ..street, from: street.from.next(heading) })
  }
}
