// The parts of a draft's map that a tool can be used on.
import ./geometry { Point, center }
import ./grid { Heading, Spot, Street }
import ./layout { Layout }

pub type Cell = spot(Spot) | street(Street)

// Each spot, followed by the streets to its right and below it, whether they're open or not.
pub fn all(layout: Layout) -> List<Cell> {
  layout.town()
    .spots()
    .flat_map(it => [Cell.spot(it), Cell.street(it.street(:east)), Cell.street(it.street(:south))])
    .filter(cell => cell.is_in(layout))
}

pub fn Cell.is_in(self, layout: Layout) -> Bool {
  match self {
    :spot(spot) => layout.parts.has_spot(spot)
    :street(street) => layout.parts.has_room_for(street)
  }
}

pub fn Cell.middle(self) -> Point {
  match self {
    :spot(spot) => center(spot)
    :street(street) => center(street.from).mix(center(street.to()), 0.5)
  }
}

// Where an arrow key leads. Across a street, that's the next one that runs the same way.
pub fn Cell.next(self, heading: Heading) -> Cell {
  match self {
    :spot(spot) => :street(spot.street(heading))
    :street(street) if heading == street.heading() => :spot(street.to())
    :street(street) if heading == street.heading().reversed() => :spot(street.from)
    :street(street) => :street(Street { ..street, from: street.from.next(heading) })
  }
}

// The streets that a pointer passes over along a straight line, in order.
pub fn streets_along(layout: Layout, from: Point, to: Point) -> List<Street> {
  streets = all(layout).filter_map(cell => if cell is :street(street) { street } else { none })
  strides = (from.distance(to) / 10.0).ceil().to_int_clamped(1, 400)
  var passed = Set<Street>()
  for count in 0..=strides {
    point = from.mix(to, F64(count) / F64(strides))
    if streets.first_where(street => is_over(street, point)) is some(street) { passed.add(street) }
  }

  passed.keys()
}

// What counts is a band across the street's middle. It's wide and thin, so a hand can stray well
// off the road that it's following without catching the side streets.
fn is_over(street: Street, point: Point) -> Bool {
  middle = Cell.street(street).middle()
  (dx, dy) = ((point.x - middle.x).abs(), (point.y - middle.y).abs())
  (along, across) = if street.runs_east { (dx, dy) } else { (dy, dx) }
  along <= 12.0 and across <= 35.0
}
