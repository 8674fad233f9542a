// Looks for a shortest solution, by trying every list in order of length. It's proved that no
// solution is shorter than its answer, and that there's none when it says so. That the answer is a
// solution isn't, so whoever uses one checks it with `directions.solves`.
import ./directions { after, is_solution }
import ./grid { Turn }
import ./town { Car, Town }

part proofs/search

// Every state that one car can get into, by number. The search drives numbers in place of cars,
// which is many times faster.
type Chart { cars: Set<Car>, moves: List<Int> }

fn Chart.new(town: Town, starts: [Car]) -> Chart {
  claim result.is_chart_of(town)
  claim every car in starts { result.cars.has(car) }

  var chart = Chart { cars: Set.of(starts), moves: [] }
  var done = 0
  while done < chart.cars.size {
    invariant chart.has_true_moves(town)

    car = copy chart.cars.key_at(done)
    for turn in Turn.all {
      moved = town.obey(car, turn)
      chart.cars.add(moved)
      chart.moves.push(chart.number(moved))
    }

    done += 1
  }

  chart
}

fn Chart.number(self, car: Car) -> Int { @cars.position(car) else panic("the car isn't charted") }

fn Chart.is_parked(self, number: Int) -> Bool { @cars.key_at(number).status == :parked }

// Where the cars are after a direction, or none if the lead can't take it or it floats someone.
fn Chart.drive(self, traffic: [Int], turn: Turn) -> List<Int>? {
  proved require @is_whole(), @can_number(traffic)
  claim (result is not none) == @allows(traffic, turn)
  claim if result is some(next) { @leads(traffic, turn, next) }

  moved = traffic.map(number => @moves[number * Turn.all.size + Int(turn)])
  if moved[0] == traffic[0] or moved.any(number => @cars.key_at(number).status == :afloat) {
    return none
  }

  moved
}

// How the search first came to an arrangement of the cars.
data Arrival { from: Int, turn: Turn }

pub type Answer = found(List<Turn>) | impossible | gave_up

// Gives up once it has tried `patience` arrangements.
pub fn shortest(town: Town, cars: [Car], patience: Int) -> Answer {
  claim if result is :found(found) { directions.none_is_shorter(town, cars, found.size) }
  claim if result is :impossible {
    every turns: List<Turn> { not is_solution(town, cars, turns) }
  }

  if cars.is_empty() { return :impossible }
  if cars.all(car => car.status == :parked) { return :found([]) }
  chart = Chart(town, cars)

  // A Set keeps its order, so `seen` is also the queue. Each but its first has an arrival.
  var seen = Set.of([cars.map(car => chart.number(car))])
  var arrivals = List<Arrival>()

  // Only the proof keeps how many directions it took to reach each arrangement.
  spec var depths: [Int] = [0]
  for from in 0..patience {
    invariant chart.has_searched(town, cars, seen, depths, from) and are_depths(arrivals, depths)

    if from == seen.size {
      proof nothing_is_home(chart, town, cars, seen, depths)
      return :impossible
    }

    for at, turn in Turn.all {
      invariant from < seen.size and depths.size == seen.size
      invariant are_depths(arrivals, depths) and is_in_order(depths, from)
      invariant every position in 0..seen.size { chart.is_on_the_way(seen.key_at(position)) }
      invariant chart.has_searched(town, cars, seen, depths, from)
      invariant every tried: Turn {
        Int(tried) >= at or chart.has_tried(seen, depths, from, tried)
      }

      moved = chart.drive(seen.key_at(from), turn) else continue
      is_home = moved.all(number => chart.is_parked(number))
      proof nothing_nearer_is_home(chart, town, cars, seen, depths, from)
      if seen.put(moved) {
        arrivals.push(Arrival { from, turn })
        spec depths = depths + [depths[from] + 1]
      }

      if is_home {
        proof depths_count_arrivals(arrivals, depths, arrivals.size)
        return :found(retrace(arrivals))
      }
    }
  }

  :gave_up
}

// The directions that led to the latest arrangement.
fn retrace(arrivals: [Arrival]) -> List<Turn> {
  proved require every index, arrival in arrivals { 0 <= arrival.from <= index }
  claim result.size == depth(arrivals, arrivals.size)

  var turns = List<Turn>(), position = arrivals.size
  while position > 0 {
    invariant turns.size + depth(arrivals, position) == depth(arrivals, arrivals.size)

    turns.push(arrivals[position - 1].turn)
    position = arrivals[position - 1].from
  }

  turns.reversed()
}
