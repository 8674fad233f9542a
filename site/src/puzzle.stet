// The only thing that the page can offer to play is a Puzzle, and the only way to get one is to
// find a solution first.
import ./directions { is_solution, none_is_shorter }
import ./grid { Turn }
import ./search
import ./town { Car, Town }

// The lead car is the first.
pub type Puzzle {
  pub readonly town: Town,
  pub readonly cars: List<Car>,
  pub readonly solution: List<Turn>,
}
  claim is_solution(@town, @cars, @solution)
  claim none_is_shorter(@town, @cars, @solution.size)
  // Nobody starts out parked, or in the lake.
  claim every car in @cars { car.status == :driving and not @town.lake.has(car.spot) }

// Gives none unless the cars are all out on the road, and a solution turns up among their first
// `patience` arrangements.
pub fn Puzzle.solve(town: Town, cars: [Car], patience: Int = 50_000) -> Puzzle? {
  claim if result is some(puzzle) { puzzle.town == town and puzzle.cars == cars }

  if cars.any(car => car.status != :driving or town.lake.has(car.spot)) { return none }
  :solved(puzzle) = attempt(town, cars, patience) else return none
  puzzle
}

pub type Attempt = solved(Puzzle) | impossible | gave_up

// The same, for those who need to know why there's no puzzle.
pub fn attempt(town: Town, cars: [Car], patience: Int) -> Attempt {
  require cars.all(car => car.status == :driving and not town.lake.has(car.spot))
  claim if result is :solved(puzzle) { puzzle.town == town and puzzle.cars == cars }
  claim if result is :impossible {
    every turns: List<Turn> { not is_solution(town, cars, turns) }
  }

  match search.shortest(town, cars, patience) {
    :found(solution) => {
      if not directions.solves(town, cars, solution) {
        panic("the search's answer isn't a solution")
      }

      :solved(Puzzle { town, cars, solution })
    }
    :impossible => :impossible
    :gave_up => :gave_up
  }
}

// The fewest directions that will do.
pub fn Puzzle.par(self) -> Int { @solution.size }
