// Helps a player who's stuck, starting from the route that they've drawn.
import ./directions { is_solution }
import ./grid { Turn }
import ./search
import ./trip { Trip, solutions_can_be_played }

// A whole solution. It's `is_thorough` if no other keeps more of the route that it was made for.
pub data Plan { turns: List<Turn>, is_thorough: Bool }

// This list is a solution that begins with the player's first `count` directions.
spec fn wins_keeping(trip: Trip, turns: [Turn], count: Int) -> Bool {
  is_solution(trip.puzzle.town, trip.puzzle.cars, turns)
    and 0 <= count <= min(turns.size, trip.turns.size)
    and turns[..count] == trip.turns[..count]
}

spec fn none_keeps_more(trip: Trip, count: Int) -> Bool {
  every turns: List<Turn> { not wins_keeping(trip, turns, count + 1) }
}

// A search of the usual `patience` takes a browser about a third of a second. Most need far less.
pub fn way_home(trip: Trip, patience: Int = 250_000) -> Plan {
  claim is_solution(trip.puzzle.town, trip.puzzle.cars, result.turns)

  // A player is never told that they have to undo a direction that they could have won with.
  claim if result.is_thorough { none_keeps_more(trip, trip.in_common_with(result.turns)) }

  // The plan keeps `good` directions, and no way has been found to keep more than `most`. A mistake
  // is usually recent, so this steps back in growing strides, and then halves the gap.
  var plan = Plan { turns: trip.puzzle.solution, is_thorough: true }
  var good = trip.in_common_with(plan.turns), most = trip.turns.size, stride = 0
  while good < most {
    invariant wins_keeping(trip, plan.turns, good)
    invariant if plan.is_thorough { none_keeps_more(trip, most) }

    kept = max(most - stride, most - (most - good) / 2)
    stride = 2 * stride + 1
    match finish(trip, kept, patience) {
      :found(turns) => {
        plan.turns = turns
        good = kept
      }
      :impossible => most = kept - 1
      :gave_up => {
        plan.is_thorough = false
        most = kept - 1
      }
    }
  }

  plan
}

// Looks for a whole solution that begins with the player's first `kept` directions.
fn finish(trip: Trip, kept: Int, patience: Int) -> search.Answer {
  require 1 <= kept <= trip.turns.size
  claim if result is :found(turns) { wins_keeping(trip, turns, kept) }
  claim if result is :impossible { none_keeps_more(trip, kept - 1) }

  (town, cars, midway) = (trip.puzzle.town, trip.puzzle.cars, trip.cars_after(kept))
  answer = search.shortest(town, midway, patience)
  prove every turns: List<Turn> {
    not wins_keeping(trip, turns, kept) or answer is not :impossible
  } by {
    if wins_keeping(trip, turns, kept) {
      directions.the_rest_of_a_solution_is_one(town, cars, turns, kept, midway)
    }
  }

  :found(rest) = answer else return answer
  var turns: List<Turn> = trip.turns[..kept]
  turns.extend(rest)
  if not directions.solves(town, cars, turns) { panic("the search's answer isn't a solution") }
  :found(turns)
}

// `left` counts this direction and the rest of the plan. An undo `is_needed` if no fewer would do.
pub type Hint = go(turn: Turn, left: Int) | undo(count: Int, is_needed: Bool)

// The next thing to do to follow a plan, or none if that has been done.
pub fn next_move(trip: Trip, plan: Plan) -> Hint? {
  spec is_sound = is_solution(trip.puzzle.town, trip.puzzle.cars, plan.turns)
  claim if is_sound and result is some(:go(turn, _)) { trip.can_give(turn) }
  claim if result is some(:go(turn, left)) {
    trip.turns + [turn] == plan.turns[..trip.turns.size + 1]
      and left == plan.turns.size - trip.turns.size
  }

  claim if result is some(:undo(count, is_needed)) {
    1 <= count == trip.turns.size - trip.in_common_with(plan.turns)
      and is_needed == plan.is_thorough
      and trip.turns[..trip.turns.size - count] == plan.turns[..trip.turns.size - count]
  }

  claim (result is none) == (trip.turns == plan.turns)

  in_common = trip.in_common_with(plan.turns)
  if in_common < trip.turns.size {
    return Hint.undo(trip.turns.size - in_common, plan.is_thorough)
  }

  turn = plan.turns.get(in_common) else return none
  proof solutions_can_be_played(trip, plan.turns)
  Hint.go(turn, plan.turns.size - in_common)
}
