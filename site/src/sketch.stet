// Reads a town that's drawn in text, as the tour's and the tests' towns are.
//
//     +-+>+-~     + is a junction, P is the picnic and ~ is the lake.
//     N | |       - and | are streets.
//     +-+-P       ^ > v < are cars, each on a street and waiting at the junction that it points to.
//                 N E S W is the lead car, by the way that it faces.
import ./grid { Heading, Spot, Street }
import ./town { Car, Town }

// The lead car comes first, and then the others in reading order.
pub data Sketch { town: Town, cars: List<Car> }

table heading_of(mark: u8) -> Heading? {
  '^' or 'N' => :north
  '>' or 'E' => :east
  'v' or 'S' => :south
  '<' or 'W' => :west
  else       => none
}

pub fn read(drawing: Str) -> Sketch {
  town = read_town(drawing)
  var cars = List<Car>()
  for (column, row, mark) in marks(drawing) {
    heading = heading_of(mark) else continue
    street = street_at(column, row)
    car = town.arrive(if heading == street.heading() { street.to() } else { street.from }, heading)
    if mark is 'A'..='Z' { cars.insert(0, car) } else { cars.push(car) }
  }

  Sketch { town, cars }
}

fn read_town(drawing: Str) -> Town {
  var streets = Set<Street>(), lake = Set<Spot>(), width = 0, height = 0
  var picnic: Spot? = none
  for (column, row, mark) in marks(drawing) {
    spot = Spot { x: column / 2, y: row / 2 }
    width = max(width, spot.x + 1)
    height = max(height, spot.y + 1)
    match mark {
      '+' => continue
      '~' => lake.add(spot)
      'P' => picnic = spot
      else => streets.add(street_at(column, row))
    }
  }

  Town { width, height, streets, lake, picnic: picnic else panic("the sketch has no picnic") }
}

// The column, the row and the character of everything that isn't a space.
fn marks(drawing: Str) -> List<(Int, Int, u8)> {
  var found = List<(Int, Int, u8)>()
  for row, line in drawing.lines() {
    for column, mark in line.bytes {
      if mark != ' ' { found.push((column, row, mark)) }
    }
  }

  found
}

fn street_at(column: Int, row: Int) -> Street {
  require column % 2 != row % 2

  Street { from: Spot { x: column / 2, y: row / 2 }, runs_east: row % 2 == 0 }
}
