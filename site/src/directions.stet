// What a whole list of directions does to the cars that hear it.
import ./grid { Turn }
import ./town { Car, Town }

// Where a car is after the whole list, which it handles one direction at a time.
pub spec fn after(town: Town, car: Car, turns: [Turn]) -> Car {
  last = turns.last() else return car
  town.obey(after(town, car, turns[..turns.size - 1]), last)
}

// A player can trace a list only if the lead car can take every turn in it.
pub spec fn is_traceable(town: Town, lead: Car, turns: [Turn]) -> Bool {
  every step in 0..turns.size { town.can_take(after(town, lead, turns[..step]), turns[step]) }
}

// The aim of the game. The first car is the lead.
pub spec fn is_solution(town: Town, cars: [Car], turns: [Turn]) -> Bool {
  cars.size > 0
    and is_traceable(town, cars[0], turns)
    and every car in cars { after(town, car, turns).status == :parked }
}

// No solution has fewer than `count` directions.
pub spec fn none_is_shorter(town: Town, cars: [Car], count: Int) -> Bool {
  every turns: List<Turn> {
    if is_solution(town, cars, turns) { turns.size >= count }
  }
}

// Where a car is at the start, and then after each direction.
pub fn journey(town: Town, car: Car, turns: [Turn]) -> List<Car> {
  claim result.size == turns.size + 1
  claim every step in 0..=turns.size { result[step] == after(town, car, turns[..step]) }

  var stops: List<Car> = [car]
  for step, turn in turns { stops.push(town.obey(stops[step], turn)) }
  stops
}

pub fn solves(town: Town, cars: [Car], turns: [Turn]) -> Bool {
  claim result == is_solution(town, cars, turns)

  if cars.is_empty() { return false }
  lead = journey(town, cars[0], turns)
  for step, turn in turns {
    if not town.can_take(lead[step], turn) { return false }
  }

  cars.all(car => journey(town, car, turns)[turns.size].status == :parked)
}

// A car that's parked or afloat stays just as it is, whatever is said later.
pub proof fn stopping_is_final(town: Town, car: Car, turns: [Turn], step: Int) {
  require 0 <= step <= turns.size

  spec then = after(town, car, turns[..step])
  claim then.status == :driving or after(town, car, turns) == then

  if step < turns.size { stopping_is_final(town, car, turns[..turns.size - 1], step) }
}

// No list can park a car anywhere but at the picnic, or leave one in the lake that isn't afloat.
pub proof fn cars_are_where_they_seem(town: Town, car: Car, turns: [Turn]) {
  require car.status == :driving, not town.lake.has(car.spot)

  spec end = after(town, car, turns)
  claim if end.status == :parked { end.spot == town.picnic }
  claim (end.status == :afloat) == town.lake.has(end.spot)

  if turns.size > 0 { cars_are_where_they_seem(town, car, turns[..turns.size - 1]) }
}

// A solution never puts anybody in the lake, even for a moment.
pub proof fn solutions_keep_everyone_dry(
  town: Town,
  cars: [Car],
  turns: [Turn],
  index: Int,
  step: Int,
) {
  require is_solution(town, cars, turns), 0 <= index < cars.size, 0 <= step <= turns.size
  claim after(town, cars[index], turns[..step]).status != :afloat

  stopping_is_final(town, cars[index], turns, step)
}

// Two cars that have been gathered at one junction, facing the same way, never part again.
pub proof fn gathered_cars_stay_together(town: Town, a: Car, b: Car, turns: [Turn], step: Int) {
  require 0 <= step <= turns.size, after(town, a, turns[..step]) == after(town, b, turns[..step])
  claim after(town, a, turns) == after(town, b, turns)

  if step < turns.size {
    gathered_cars_stay_together(town, a, b, turns[..turns.size - 1], step)
  }
}

// The rest of a solution solves the town from wherever its start has left the cars.
pub proof fn the_rest_of_a_solution_is_one(
  town: Town,
  cars: [Car],
  turns: [Turn],
  step: Int,
  midway: [Car],
) {
  require is_solution(town, cars, turns), 0 <= step <= turns.size, midway.size == cars.size
  require every index, car in cars { midway[index] == after(town, car, turns[..step]) }
  claim is_solution(town, midway, turns[step..])

  spec rest = turns[step..]
  prove every done in 0..rest.size {
    town.can_take(after(town, midway[0], rest[..done]), rest[done])
  }
}
