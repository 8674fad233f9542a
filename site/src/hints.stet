// Helps a player who's stuck, starting from the route that they've drawn.
import ./directions { is_solution }
import ./grid { Turn }
import ./search
import ./trip { Trip, solutions_can_be_played }

// These keep a hint quick. Past them, it falls back on the solution that the town came with.
const most_steps_back = 4
const patience = 20_000

// A whole solution. It's `is_thorough` if no other keeps more of the route that it was made for.
pub data Plan { turns: List<Turn>, is_thorough: Bool }

// No solution begins with more than `count` of the player's directions.
spec fn none_keeps_more(trip: Trip, count: Int) -> Bool {
  require count >= 0

  count >= trip.turns.size or every turns: List<Turn> {
    if is_solution(trip.puzzle.town, trip.puzzle.cars, turns) and turns.size > count {
      turns[..count + 1] != trip.turns[..count + 1]
    }
  }
}

pub fn way_home(trip: Trip) -> Plan {
  claim is_solution(trip.puzzle.town, trip.puzzle.cars, result.turns)

  // A player is never told that they have to undo a direction that they could have won with.
  claim if result.is_thorough { none_keeps_more(trip, trip.shared_with(result.turns)) }

  town = trip.puzzle.town
  on_course = trip.shared_with(trip.puzzle.solution)
  for kept in reverse max(on_course + 1, trip.turns.size - most_steps_back)..=trip.turns.size {
    rest = search.shortest(town, trip.cars_after(kept), patience) else continue
    var turns: List<Turn> = trip.turns[..kept]
    turns.extend(rest)
    if directions.solves(town, trip.puzzle.cars, turns) { return Plan { turns, is_thorough: true } }
  }

  Plan { turns: trip.puzzle.solution, is_thorough: true }
}

// `left` counts this direction and the rest of the plan.
pub type Hint = go(turn: Turn, left: Int) | undo(count: Int)

// The next thing to do to follow a plan, or none if that has been done.
pub fn next_move(trip: Trip, plan: [Turn]) -> Hint? {
  spec is_sound = is_solution(trip.puzzle.town, trip.puzzle.cars, plan)
  claim if is_sound and result is some(:go(turn, _)) { trip.can_give(turn) }
  claim if result is some(:go(turn, left)) {
    trip.turns + [turn] == plan[..trip.turns.size + 1] and left == plan.size - trip.turns.size
  }

  claim if result is some(:undo(count)) {
    1 <= count <= trip.turns.size
      and trip.turns[..trip.turns.size - count] == plan[..trip.turns.size - count]
  }

  claim (result is none) == (trip.turns == plan)

  shared = trip.shared_with(plan)
  if shared < trip.turns.size { return Hint.undo(trip.turns.size - shared) }
  turn = plan.get(shared) else return none
  proof solutions_can_be_played(trip, plan)
  Hint.go(turn, plan.size - shared)
}
