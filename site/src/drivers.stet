// The people in the cars. A town's first car is the player's.

pub table Driver | title: Str | color: Literal | ink: Literal {
  you            | "You"      | "#e5383f"      | "#fff"
  bo             | "Bo"       | "#2f7df0"      | "#fff"
  goldie         | "Goldie"   | "#ffc425"      | "#3d2c00"
  violet         | "Violet"   | "#a259e6"      | "#fff"
  minty          | "Minty"    | "#37dcb4"      | "#04382c"
}

// What's painted on the car's roof, so that nobody has to tell the cars apart by color.
pub fn Driver.mark(self) -> Str {
  if self == :you { "★" } else { @title[..1] }
}
