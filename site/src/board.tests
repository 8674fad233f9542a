// These are in the first town, where the player's car starts at the junction at 372 172.
import test_tabs { BrowserTab, css, open_tab, wait }
import ./helpers/game_steps { display, drive, tally }
import ./helpers/phones { phone_size }
import ./tour

with test_tabs

const map = css(".map")

fn press_at(tab: BrowserTab, x: F64, y: F64) {
  tab.point_at(map, x, y)
  tab.pointer_down()
}

test "one drag from the car to the picnic solves the town, at any size" {
  tab = open_tab("/")
  tab.resize(each(1280, 390), 800)
  press_at(tab, 372.0, 150.0)
  for (x, y) in [(272.0, 172.0), (272.0, 72.0), (172.0, 72.0), (172.0, 172.0)] {
    tab.point_at(map, x, y)
  }

  tab.pointer_up()
  expect display(tab) == ["Everyone has arrived.", "That took 4 directions, and nobody got wet."]
}

test "the junctions within reach are ringed, and a tap on one drives there" {
  tab = open_tab("/")
  expect tab.count(css(".signpost")) == 1
  press_at(tab, 272.0, 172.0)
  tab.pointer_up()
  expect tab.count(css(".signpost")) == 2
  expect tab.attribute(css("[data-turn=left]"), "transform")
    == "translate(272.0 272.0) rotate(180.0)"
  expect tab.attribute(css("[data-turn=right]"), "transform") == "translate(272.0 72.0) rotate(0.0)"
}

test "a drag that's let go off the map is over" {
  tab = open_tab("/")
  press_at(tab, 372.0, 172.0)
  tab.point_at(map, 480.0, 172.0)
  tab.pointer_up()
  tab.point_at(map, 272.0, 172.0)
  expect tally(tab) == "0 so far · par 4"
}

test "a second finger doesn't take over the route, or end it" {
  tab = open_tab("/")
  tab.finger_down(map, 372.0, 172.0)
  tab.finger_down(map, 272.0, 172.0, finger: 2)
  tab.finger_move(map, 272.0, 72.0, finger: 2)
  tab.finger_up(finger: 2)
  expect tally(tab) == "0 so far · par 4"
  tab.finger_move(map, 272.0, 172.0)
  tab.finger_up()
  expect tally(tab) == "1 so far · par 4"
}

test "the page fits its window, and a long route doesn't move the map" {
  set_time_limit(2m)
  (width, height) = each((1280, 720), (844, 390), phone_size)
  tab = open_tab("/#town-12")
  tab.resize(width, height)
  before = tab.bounding_box(map)
  for turn in tour.levels[11].puzzle.solution[..23] {
    tab.press(match turn {
      :left => "left"
      :straight => "up"
      :right => "right"
    })
  }

  expect tally(tab) == "23 so far · par 24" and tab.bounding_box(map) == before
  expect not tab.overflows_horizontally(css("html"))
}

test "a tap on an arrow takes its street, but rubbing out as far as the arrow doesn't" {
  tab = open_tab("/")
  press_at(tab, 335.0, 172.0)
  tab.pointer_up()
  expect tally(tab) == "1 so far · par 4"
  press_at(tab, 272.0, 172.0)
  tab.point_at(map, 340.0, 172.0)
  tab.pointer_up()
  expect tally(tab) == "0 so far · par 4"
}

// Moves the pointer to each of these junctions, which are counted in blocks.
fn drag_through(tab: BrowserTab, junctions: [(Int, Int)]) {
  for (x, y) in junctions {
    tab.point_at(map, 72.0 + 100.0 * F64(x), 72.0 + 100.0 * F64(y))
  }
}

// In the second town, the player's car starts at 2 1, and 3 2 is a dead end.
test "dragging back undoes a route that went through a dead end" {
  tab = open_tab("/#town-2")
  press_at(tab, 272.0, 172.0)
  drag_through(tab, [(2, 0), (3, 0), (3, 1), (3, 2), (3, 1), (2, 1)])
  expect tally(tab) == "6 so far · par 5"
  if each(false, true) {
    tab.pointer_up()
    tab.pointer_down()
  }

  drag_through(tab, [(3, 1), (3, 2), (3, 1)])
  expect tally(tab) == "3 so far · par 5"
  drag_through(tab, [(3, 0), (2, 0), (2, 1)])
  tab.pointer_up()
  expect tally(tab) == "0 so far · par 5"
}

test "after undoing into a dead end, a fresh drag drives out of it" {
  tab = open_tab("/#town-2")
  press_at(tab, 272.0, 172.0)
  drag_through(tab, [(2, 0), (3, 0), (3, 1), (3, 2), (3, 1), (3, 2)])
  tab.pointer_up()
  expect tally(tab) == "4 so far · par 5"
  tab.pointer_down()
  drag_through(tab, [(3, 1)])
  expect tally(tab) == "5 so far · par 5"
}

test "a drag out and back that's let go on an arrow stays undone" {
  tab = open_tab("/")
  press_at(tab, 372.0, 172.0)
  tab.point_at(map, 272.0, 172.0)
  expect tally(tab) == "1 so far · par 4"
  tab.point_at(map, 340.0, 172.0)
  tab.pointer_up()
  expect tally(tab) == "0 so far · par 4"
}

test "each of three arrows points down its own street, and a tap on it takes that one" {
  // In the last town, the player's car faces west at 372 172, and can go any way.
  (turn, signpost, x, y) = each(
    (Turn.left, "translate(372.0 272.0) rotate(180.0)", 372.0, 209.0),
    (Turn.straight, "translate(272.0 172.0) rotate(270.0)", 335.0, 172.0),
    (Turn.right, "translate(372.0 72.0) rotate(0.0)", 372.0, 135.0),
  )

  tab = open_tab("/#town-12")
  expect tab.attribute(css("[data-turn={turn.name}]"), "transform") == signpost
  press_at(tab, x, y)
  tab.pointer_up()
  expect (tab.attribute(css("ol li button"), "aria-label") else "").starts_with("1. {turn.spoken}")
}

test "a right click doesn't drive" {
  tab = open_tab("/")
  tab.point_at(map, 272.0, 172.0)
  tab.right_click(map)
  expect tally(tab) == "0 so far · par 4"
  tab.point_at(map, 272.0, 172.0)
  tab.pointer_down()
  expect tally(tab) == "1 so far · par 4"
}

test "a touch that's interrupted doesn't keep the next one from drawing" {
  tab = open_tab("/")
  tab.finger_down(map, 372.0, 172.0)
  tab.cancel_touch()
  tab.finger_down(map, 272.0, 172.0, finger: 2)
  expect tally(tab) == "1 so far · par 4"
}

test "a drag during a replay doesn't undo the win" {
  tab = open_tab("/")
  tab.set_frame_rate(5)
  drive(tab, "RRLSLL")
  tab.click("Replay")
  wait(2500ms)
  press_at(tab, 272.0, 72.0)
  tab.point_at(map, 272.0, 172.0)
  tab.pointer_up()
  wait(6s)
  expect display(tab) == ["Everyone has arrived.", "That took 6 directions, and nobody got wet."]
}

// A tap at one of these is on a junction, or on the arrow that stands in a street.
const targets = [
  (372.0, 172.0), (335.0, 172.0), (272.0, 172.0), (272.0, 135.0), (272.0, 209.0), (272.0, 72.0),
  (235.0, 72.0), (172.0, 72.0), (172.0, 109.0), (135.0, 72.0), (172.0, 172.0),
]

test "nothing that's done on the map spoils a win, at any stage of its replay" {
  set_time_limit(2m)
  tab = open_tab("/")
  tab.set_frame_rate(2)
  drive(tab, "RRLL")
  is_one_drag = each(false, true)

  // The drag is already under way as the replay starts.
  if is_one_drag { press_at(tab, 172.0, 172.0) }
  tab.press_in("Replay", "enter")
  for played in 0..=4 {
    for (x, y) in targets {
      tab.point_at(map, x, y)
      if not is_one_drag {
        tab.pointer_down()
        tab.pointer_up()
      }
    }

    expect tally(tab) == "{played} so far · par 4" and tab.count(css(".signpost")) == 0
    wait(1100ms)
  }

  expect display(tab)[0] == "Everyone has arrived."
}

test "only a turn that would put the red car in the lake is marked with a warning" {
  tab = open_tab("/")
  expect tab.count(css(".signpost")) == 1 and tab.count(css(".wet")) == 0
  drive(tab, "R")
  expect tab.count(css(".signpost")) == 2 and tab.attribute(css(".wet"), "data-turn") == "left"
  expect tab.texts(css(".signpost text")) == ["!"]

  // Here a left would float Bo, and leave the red car dry.
  tab.visit("/#town-2")
  expect tab.count(css(".signpost[data-turn=left]")) == 1 and tab.count(css(".wet")) == 0
}
