// A slow search to compare with search.stet, whose code it mustn't share.
import ../grid { Turn }
import ../town { Car, Town }

// Drives the real cars everywhere that they can go, and counts the directions that first park them.
// Lists that leave the cars alike are followed only once, or a city would have billions.
pub fn fewest_directions(town: Town, cars: List<Car>) -> Int? {
  var seen = Set.of([cars]), latest: List<List<Car>> = [cars], count = 0
  while not latest.is_empty() {
    if latest.any(traffic => traffic.all(car => car.status == :parked)) { return count }
    var next = List<List<Car>>()
    for traffic in latest {
      for turn in Turn.all.filter(it => town.can_take(traffic[0], it)) {
        moved = traffic.map(car => town.obey(car, turn))
        if seen.add(moved) { next.push(moved) }
      }
    }

    latest = next
    count += 1
  }

  none
}
