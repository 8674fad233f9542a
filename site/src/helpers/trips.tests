// Small towns, and trips in them, for the tests of the rules.
import ../grid { Turn }
import ../puzzle { Puzzle }
import ../sketch
import ../tour
import ../trip { Trip }

// Reads a list such as "LSR".
pub fn turns_of(letters: Str) -> List<Turn> {
  letters.bytes.map(letter => match letter {
    'L' => Turn.left
    'S' => Turn.straight
    'R' => Turn.right
    else => panic("not a direction")
  })
}

// The lead car reaches the picnic by RSR or RRL. The other is at the top of the
// slipway, so it has to hear a right before it hears a straight on.
pub const lakeside = """
  +-+>+-~
  N | |
  +-+-P
  """

// S floats the second car and RL leaves it behind, so the lead has to go round the block.
pub const two_roads = """
  +E+-+>+-~
  | | | |
  +-+-P-+
  """

pub fn puzzle_of(drawing: Str) -> Puzzle {
  drawn = sketch.read(drawing)
  Puzzle.solve(drawn.town, drawn.cars) else panic("the town has no solution")
}

pub fn trip_of(drawing: Str, letters: Str) -> Trip { driven(puzzle_of(drawing), letters) }

// A trip in one of the tour's towns.
pub fn trip_in(number: Int, letters: Str) -> Trip {
  driven(tour.levels[number - 1].puzzle, letters)
}

fn driven(puzzle: Puzzle, letters: Str) -> Trip {
  var trip = Trip(puzzle)
  for turn in turns_of(letters) {
    if not trip.give(turn) { panic("the lead car can't go {turn.name}") }
  }

  trip
}
