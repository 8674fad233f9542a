// A player's attempt at a puzzle: the one list of directions, and where it has taken every car.
import ./directions { after, is_solution, is_traceable }
import ./grid { Spot, Turn }
import ./puzzle { Puzzle }
import ./town { Car }

// `left_behind` means that the lead has parked too soon, so no more directions can be traced.
pub type Outcome = underway | splashed | left_behind | solved

pub type Trip {
  pub readonly puzzle: Puzzle,
  pub readonly turns: List<Turn>,
  // For each car, where it was at the start and after each direction.
  pub readonly journeys: List<List<Car>>,
}
  // Every car has followed the identical list, one direction at a time.
  claim @journeys.size == @puzzle.cars.size
  claim every index, stops in @journeys {
    stops.size == @turns.size + 1 and every step in 0..=@turns.size {
      stops[step] == after(@puzzle.town, @puzzle.cars[index], @turns[..step])
    }
  }
  // The list is the lead car's route.
  claim is_traceable(@puzzle.town, @puzzle.cars[0], @turns)
  // No direction has been given while anybody was afloat.
  claim every step in 0..@turns.size { is_dry(@puzzle, @turns[..step]) }

spec fn is_dry(puzzle: Puzzle, turns: [Turn]) -> Bool {
  every car in puzzle.cars { after(puzzle.town, car, turns).status != :afloat }
}

pub fn Trip.new(puzzle: Puzzle) -> Trip {
  claim result.puzzle == puzzle and result.turns.is_empty()

  Trip { puzzle, turns: [], journeys: puzzle.cars.map(car => [car]) }
}

// The trip that has given these directions, up to the first that it can't.
pub fn Trip.along(puzzle: Puzzle, turns: [Turn]) -> Trip {
  spec given = result.turns.size
  claim result.puzzle == puzzle and given <= turns.size and result.turns == turns[..given]
  claim given == turns.size or not result.can_give(turns[given])

  var trip = Trip(puzzle)
  for step, turn in turns {
    invariant trip.puzzle == puzzle and trip.turns == turns[..step]

    if not trip.give(turn) { break }
  }

  trip
}

// Where the cars are now.
pub fn Trip.cars(self) -> List<Car> {
  claim result.size == @puzzle.cars.size
  claim every index, car in result { car == after(@puzzle.town, @puzzle.cars[index], @turns) }

  @cars_after(@turns.size)
}

// Where the cars were after the first `count` directions.
pub fn Trip.cars_after(self, count: Int) -> List<Car> { @journeys.map(stops => stops[count]) }

pub fn Trip.lead(self) -> Car {
  claim result == after(@puzzle.town, @puzzle.cars[0], @turns)

  @journeys[0][@turns.size]
}

pub fn Trip.outcome(self) -> Outcome {
  claim (result == :solved) == is_solution(@puzzle.town, @puzzle.cars, @turns)
  claim (result == :splashed)
    == any car in @puzzle.cars { after(@puzzle.town, car, @turns).status == :afloat }
  claim (result == :underway) == (is_dry(@puzzle, @turns) and @lead().status == :driving)

  cars = @cars()
  if cars.any(car => car.status == :afloat) { return :splashed }
  if cars.all(car => car.status == :parked) { return :solved }
  if @lead().status == :parked { :left_behind } else { :underway }
}

pub fn Trip.can_give(self, turn: Turn) -> Bool {
  // Any turn that the lead car has is allowed, however unwise, until somebody is afloat.
  claim result == (is_dry(@puzzle, @turns) and @puzzle.town.can_take(@lead(), turn))

  @outcome() == :underway and @puzzle.town.can_take(@lead(), turn)
}

// The junction that this direction would take the lead car to.
pub fn Trip.destination(self, turn: Turn) -> Spot { @puzzle.town.obey(@lead(), turn).spot }

// How many directions this trip has in common with another list, before they part.
pub fn Trip.in_common_with(self, other: [Turn]) -> Int {
  claim 0 <= result <= min(@turns.size, other.size) and @turns[..result] == other[..result]
  claim result == min(@turns.size, other.size) or @turns[result] != other[result]

  var count = 0
  while count < min(@turns.size, other.size) and @turns[count] == other[count] { count += 1 }
  count
}

// Adds a direction to the list. Returns false if the lead car can't take it, or the trip is over.
pub fn Trip.give(edit self, turn: Turn) -> Bool {
  claim result == old @can_give(turn)
  claim if result { @turns == old @turns + [turn] } else { identical(self, old self) }
  claim @puzzle == old @puzzle

  if not @can_give(turn) { return false }
  for edit stops in @journeys { stops.push(@puzzle.town.obey(stops[@turns.size], turn)) }
  @turns.push(turn)
  true
}

// Takes back every direction after the first `count`.
pub fn Trip.rewind(edit self, count: Size) {
  require count <= @turns.size
  claim @turns == (old @turns)[..count] and @puzzle == old @puzzle

  @turns.truncate(count)
  @journeys = follow(@puzzle, @turns)
}

fn follow(puzzle: Puzzle, turns: [Turn]) -> List<List<Car>> {
  puzzle.cars.map(car => directions.journey(puzzle.town, car, turns))
}

// A trip that has kept to a solution so far always accepts that solution's next direction. So every
// puzzle can be won by a player, and not just by the search.
pub proof fn solutions_can_be_played(trip: Trip, plan: [Turn]) {
  spec (town, cars, done) = (trip.puzzle.town, trip.puzzle.cars, trip.turns.size)
  claim if is_solution(town, cars, plan) and done < plan.size and trip.turns == plan[..done] {
    trip.can_give(plan[done])
  }

  if is_solution(town, cars, plan) and done < plan.size {
    prove every car in cars { after(town, car, plan[..done]).status != :afloat } by {
      directions.stopping_is_final(town, car, plan, done)
    }
  }
}

// Nobody is told that they've won while a car is anywhere but at the picnic.
pub proof fn a_win_has_everyone_at_the_picnic(trip: Trip, index: Int) {
  require trip.outcome() == :solved, 0 <= index < trip.puzzle.cars.size
  claim trip.journeys[index][trip.turns.size].spot == trip.puzzle.town.picnic

  directions.cars_are_where_they_seem(trip.puzzle.town, trip.puzzle.cars[index], trip.turns)
}
