// Whether a home-made town can be played, and if not, why.
import ./directions { is_solution }
import ./grid { Turn }
import ./layout { Layout }
import ./puzzle { Puzzle }
import ./search
import ./town { Car, Town }

// How many arrangements of the cars are tried. Counting them, and not the time, makes every device
// agree. Lowering it would break links that people have shared.
const patience = 250_000

pub type Verdict =
  | no_picnic
  | too_few_cars
  | stranded(index: Int)
  | hopeless
  | too_tangled
  | ready(Puzzle)

spec fn is_hopeless(town: Town, cars: [Car]) -> Bool {
  every turns: List<Turn> { not is_solution(town, cars, turns) }
}

pub fn judge(layout: Layout) -> Verdict {
  claim (result is :no_picnic) == (layout.parts.picnic is none)
  claim (result is :too_few_cars)
    == (layout.parts.picnic is not none and layout.parts.cars.size < 2)

  // Nobody is told that a car or a town can't get home when it can.
  claim if result is :stranded(index) {
    0 <= index < layout.parts.cars.size and is_hopeless(layout.town(), [layout.cars()[index]])
  }

  claim if result is :hopeless { is_hopeless(layout.town(), layout.cars()) }

  // The puzzle, and so the solution that it holds, is for this very town.
  claim if result is :ready(found) { found.town == layout.town() and found.cars == layout.cars() }

  if at_a_glance(layout) is some(verdict) { return verdict }
  match puzzle.attempt(layout.town(), layout.cars(), patience) {
    :solved(found) => :ready(found)
    :impossible => :hopeless
    :gave_up => :too_tangled
  }
}

// The verdict, if it needs no long search. A car by itself has at most 140 ways to stand.
pub fn at_a_glance(layout: Layout) -> Verdict? {
  if layout.parts.picnic is none { return :no_picnic }
  if layout.parts.cars.size < 2 { return :too_few_cars }
  town = layout.town()
  for index, car in layout.cars() {
    if search.shortest(town, [car], patience) is :impossible { return :stranded(index) }
  }

  none
}
