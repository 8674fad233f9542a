// What the tests share.
import ./grid { Turn }

// Reads a list such as "LSR".
pub fn turns_of(letters: Str) -> List<Turn> {
  letters.bytes.map(letter => match letter {
    'L' => Turn.left
    'S' => Turn.straight
    'R' => Turn.right
    else => panic("not a direction")
  })
}

// The lead car reaches the picnic by RSR or RRL. The other is at the top of the
// slipway, so it has to hear a right before it hears a straight on.
pub const lakeside = """
  +-+>+-~
  N | |
  +-+-P
  """
