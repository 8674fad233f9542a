// The towns that teach the game, from easy to hard. They're solved while the page is built, so one
// with no solution stops the build. sketch.stet says how to read the drawings.
import ./puzzle { Puzzle }
import ./sketch

pub data Level { name: Text, advice: Text, puzzle: Puzzle }

fn level(name: Str, advice: Str, drawing: Str) -> Level {
  drawn = sketch.read(drawing)
  puzzle = Puzzle.solve(drawn.town, drawn.cars) else panic("{name} has no solution")
  Level { name, advice, puzzle }
}

pub const levels: List<Level> = [
  level(
    "Little Echo",
    "The town's satnav is broken, so Bo obeys every turn that you take. Park both cars at the picnic.",
    """
      +-+-+ +
      | | | S
      +-P +<+
      | | |
      +-+-~ ~
      """,
  ),
  level(
    "Soggy Bottom",
    "The short way would send Bo down a slipway. Is there a drier one?",
    """
      +-+ +-+
        | | |
      ~-+-+W+
        ^ | |
      ~-+ P +
      """,
  ),
  level(
    "Last Orders",
    "The directions stop when you park, so nobody can arrive after you.",
    """
      + +-+-~
      | | |
      +-+ +-~
      | | ^
      + +E+-P
      """,
  ),
  level(
    "Turnabout",
    "A dead end swings a car round. It then waits there until it hears “straight on”.",
    """
      + + ~-+-+
      S |   | |
      +>+-~ P-+
      | | | | |
      + +-+-+-+
      """,
  ),
  level(
    "Convoy Green",
    "Cars that meet at a junction, facing the same way, stay together for good.",
    """
      +-+ + +-+
        S v | |
      +-+-+ P-+
      v   |   |
      +-+-+-+-+
      | |   | |
      ~ ~ ~-+ +
      """,
  ),
  level(
    "Waltzing Corner",
    "A lap of the block brings you back to where you were, and moves everyone else along.",
    """
      + P-+-+ +
      | | S | |
      +-+ +-+-+
      |     v |
      +-+ +-+ ~
        ^ | |
      +-+-+-~ ~
      """,
  ),
  level(
    "Long Promenade",
    "A corner holds a car until it hears a turn that it can take. Let the others catch up.",
    """
      P-+ +-+-+
      | | | |
      +-+-+ +-+
      S   |
      +-+ ~ ~ ~
      | | | |
      +-+<+<+-+
      """,
  ),
  level(
    "Three Slipways",
    "Before each turn, look at whoever is nearest the water.",
    """
      + + +-+-~
      | S ^ ^
      +-+-+-+ ~
        |   |
      P-+-+ +-~
      | | | | |
      +-+ + +-+
      """,
  ),
  level(
    "Much Muddling",
    "Violet is coming too. It may help to park one car at a time.",
    """
      +-+-+ +-+-+
      | | |   | v
      +W+ +>+-+-+
          | | | |
      +-+-+ +-~ ~
        | | |
      +>+ +-P ~ ~
      """,
  ),
  level(
    "Nether Dither",
    "A dead end is a safe place to keep someone, as long as you only say left and right.",
    """
      +-+-+ + +-+
      | N ^ | |
      +-+ +>+-+-+
      | | |     |
      ~-+-+-+ +-+
          v | |
      ~ ~-+-P +-+
          | | | |
      ~ ~-+ +-+ +
      """,
  ),
  level(
    "Great Tangle",
    "Five cars, and one list. Gather them first, and then head for the sandwiches.",
    """
      +-+ + +-+ +-+
      v | | | | |
      +-+ +>+ +-+E+
      | | |   |   |
      ~-+-+ +-P +-+
          | |   | |
      ~ +-+ +-+-+-+
        | | | | |
      ~ ~ ~-+<+-+<+
      """,
  ),
  level(
    "Far Shore",
    "The picnic is right across town, and there's only one road in.",
    """
      +-+ + +-+-~ ~
      | | | | v
      +-+ +-+W+-~ ~
        |   |
      +-+-+-+ +-~ P
      |   |   | | |
      +<+-+ +-+ +-+
      | | ^ | | | |
      +-+<+-+ +-+ +
      """,
  ),
]
