// Taps and drags on whichever map is on show. A place on either is a spot, such as "B2". The
// draft's also has streets, such as "B2-C2", and a town's has arrows, such as "B2>C2".
import test_tabs { BrowserTab, css }
import ./layouts { spot_at }
import ./workshop_steps { cell }

// A finger's place in this list is also its number.
pub type Hand = mouse | finger | second_finger

// In the drawing, spots are a block apart, and A1 is 72 from the left and from the top.
const block = 100.0
const margin = 72.0

// An arrow stands this far along its street.
const arrow_share = 0.37

// A drag through the places, which have spaces between their names. With just one, it's a tap.
pub fn drag(tab: BrowserTab, names: Str, hand: Hand = :mouse) {
  drag_through(tab, names.words().list().map(name => locate(tab, name)), hand)
}

// The same, for points that are given in blocks, to the right of A1 and below it.
pub fn drag_in_blocks(tab: BrowserTab, points: [(F64, F64)], hand: Hand = :mouse) {
  size = block_size(tab)
  drag_through(tab, points.map(point => from_blocks(point, size)), hand)
}

// These three are the parts of a drag. `aside` is how many blocks to the right of the place to go,
// and how many below it.
pub fn press(tab: BrowserTab, name: Str, hand: Hand = :mouse, aside: (F64, F64) = (0.0, 0.0)) {
  press_point(tab, locate(tab, name, aside: aside), hand)
}

pub fn slide(tab: BrowserTab, names: Str, hand: Hand = :mouse, aside: (F64, F64) = (0.0, 0.0)) {
  for name in names.words() { slide_to_point(tab, locate(tab, name, aside: aside), hand) }
}

pub fn let_go(tab: BrowserTab, hand: Hand = :mouse) {
  if hand == :mouse { tab.pointer_up() } else { tab.finger_up(finger: Int(hand)) }
}

// A town's map is measured in its drawing's units, and the draft's in pixels.
data Point { x: F64, y: F64 }

fn is_draft(tab: BrowserTab) -> Bool { tab.address() == "/#workshop" }

fn map(tab: BrowserTab) -> Text {
  css(if is_draft(tab) { ".plot" } else { ".map" })
}

fn block_size(tab: BrowserTab) -> F64 {
  if is_draft(tab) { tab.bounding_box(cell("A1")).width } else { block }
}

fn from_blocks(blocks: (F64, F64), size: F64) -> Point {
  Point { x: (blocks.0 + margin / block) * size, y: (blocks.1 + margin / block) * size }
}

fn locate(tab: BrowserTab, name: Str, aside: (F64, F64) = (0.0, 0.0)) -> Point {
  size = block_size(tab)
  point = if is_draft(tab) {
    middle_of_button(tab, name)
  } else {
    from_blocks(in_blocks(name), size)
  }

  Point { x: point.x + aside.0 * size, y: point.y + aside.1 * size }
}

fn middle_of_button(tab: BrowserTab, name: Str) -> Point {
  (box, origin) = (tab.bounding_box(cell(name)), tab.bounding_box(map(tab)))
  Point { x: box.x + box.width / 2.0 - origin.x, y: box.y + box.height / 2.0 - origin.y }
}

fn in_blocks(name: Str) -> (F64, F64) {
  (from, to) = (spot_at(name[..2]), spot_at(name[name.size - 2..]))
  (F64(from.x) + arrow_share * F64(to.x - from.x), F64(from.y) + arrow_share * F64(to.y - from.y))
}

fn drag_through(tab: BrowserTab, points: [Point], hand: Hand) {
  press_point(tab, points[0], hand)
  for point in points[1..] { slide_to_point(tab, point, hand) }
  let_go(tab, hand: hand)
}

fn press_point(tab: BrowserTab, point: Point, hand: Hand) {
  if hand == :mouse {
    tab.point_at(map(tab), point.x, point.y)
    tab.pointer_down()
  } else {
    tab.finger_down(map(tab), point.x, point.y, finger: Int(hand))
  }
}

fn slide_to_point(tab: BrowserTab, point: Point, hand: Hand) {
  if hand == :mouse {
    tab.point_at(map(tab), point.x, point.y)
  } else {
    tab.finger_move(map(tab), point.x, point.y, finger: Int(hand))
  }
}
