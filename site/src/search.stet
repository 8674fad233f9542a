// Looks for a shortest solution, by trying every list in order of length. Nothing here is proved,
// so whoever uses an answer checks it with `directions.solves`.
import ./grid { Turn }
import ./town { Car, Town }

// Every state that one car can get into, by number. The search drives numbers in place of cars,
// which is many times faster.
type Chart { cars: Set<Car>, moves: List<Int> }

fn Chart.new(town: Town, starts: [Car]) -> Chart {
  var chart = Chart { cars: Set.of(starts), moves: [] }
  var done = 0
  while done < chart.cars.size {
    car = copy chart.cars.key_at(done)
    for turn in Turn.all {
      moved = town.obey(car, turn)
      chart.cars.add(moved)
      chart.moves.push(chart.number(moved))
    }

    done += 1
  }

  chart
}

fn Chart.number(self, car: Car) -> Int { @cars.position(car) else panic("the car isn't charted") }

fn Chart.is_parked(self, number: Int) -> Bool { @cars.key_at(number).status == :parked }

// Where the cars are after a direction, or none if the lead can't take it or it floats someone.
fn Chart.drive(self, traffic: [Int], turn: Turn) -> List<Int>? {
  moved = traffic.map(number => @moves[number * Turn.all.size + Int(turn)])
  if moved[0] == traffic[0] or moved.any(number => @cars.key_at(number).status == :afloat) {
    return none
  }

  moved
}

// How the search first came to an arrangement of the cars.
data Link { from: Int, turn: Turn }

// Gives none if there's no solution, or if it has seen `patience` arrangements without finding one.
pub fn shortest(town: Town, cars: [Car], patience: Int) -> List<Turn>? {
  if cars.is_empty() { return none }
  if cars.all(car => car.status == :parked) { return some([]) }
  chart = Chart(town, cars)

  // A Set keeps its order, so `seen` is also the queue. `links` has an item for each but its first.
  var seen = Set.of([cars.map(car => chart.number(car))])
  var links = List<Link>()
  for from in 0..patience {
    if from == seen.size { break }
    for turn in Turn.all {
      moved = chart.drive(seen.key_at(from), turn) else continue
      is_home = moved.all(number => chart.is_parked(number))
      if seen.put(moved) { links.push(Link { from, turn }) }
      if is_home { return retrace(links) }
    }
  }

  none
}

// The directions that led to the latest arrangement.
fn retrace(links: [Link]) -> List<Turn> {
  var turns = List<Turn>(), position = links.size
  while position > 0 {
    turns.push(links[position - 1].turn)
    position = links[position - 1].from
  }

  turns.reversed()
}
