// Follows the pointer that's down on a map. A second finger can neither take over nor end it.
import ./geometry { Point }

// Which pointer is down, and where on the map it last was.
data Held { id: Int, point: Point }

pub type Stroke { held: Held? = none }

pub fn Stroke.new() -> Stroke { Stroke {} }

// Where an event is on the map that reaches to `corner`. The handler's element has to be that map.
pub fn on_map(event: PointerEvent, corner: Point) -> Point {
  Point { x: event.x * corner.x / event.width, y: event.y * corner.y / event.height }
}

pub fn Stroke.is_down(self) -> Bool { @held is not none }

// Returns false if another pointer is down, or if this isn't the main button.
pub fn Stroke.begin(edit self, event: PointerEvent, point: Point) -> Bool {
  if event.button != 0 or @is_down() { return false }
  @held = Held { id: event.id, point }
  true
}

// Gives the point that it has come from, or none if this isn't the pointer that's down.
pub fn Stroke.extend(edit self, event: PointerEvent, point: Point) -> Point? {
  if @held?.id != event.id { return none }
  replace(edit @held, Held { id: event.id, point })?.point
}

// Returns false if this isn't the pointer that's down.
pub fn Stroke.end(edit self, event: PointerEvent) -> Bool {
  if @held?.id != event.id { return false }
  @held = none
  true
}
