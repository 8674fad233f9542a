// Most of these are in Little Echo, where the red car starts at D2 and the picnic is at B2.
import test_tabs { css, open_tab, wait }
import ./helpers/drags { drag, drag_in_blocks, let_go, press, slide }
import ./helpers/game_steps { display, drive, tally }
import ./helpers/phones { phone_size }
import ./tour

with test_tabs

const map = css(".map")

test "one drag from the car to the picnic solves the town, at any size" {
  tab = open_tab("/")
  tab.resize(each(1280, 390), 800)

  // The car waits a little short of its junction.
  press(tab, "D2", aside: (0.0, -0.22))
  slide(tab, "C2 C1 B1 B2")
  let_go(tab)
  expect display(tab) == ["Everyone has arrived.", "That took 4 directions, and nobody got wet."]
}

test "the junctions within reach are ringed, and a tap on one drives there" {
  tab = open_tab("/")
  expect tab.count(css(".signpost")) == 1
  drag(tab, "C2")
  expect tab.count(css(".signpost")) == 2
  expect tab.attribute(css("[data-turn=left]"), "transform")
    == "translate(272.0 272.0) rotate(180.0)"
  expect tab.attribute(css("[data-turn=right]"), "transform") == "translate(272.0 72.0) rotate(0.0)"
}

test "a drag that's let go off the map is over" {
  tab = open_tab("/")
  drag_in_blocks(tab, [(3.0, 1.0), (4.08, 1.0)])
  slide(tab, "C2")
  expect tally(tab) == "0 so far · par 4"
}

test "a second finger doesn't take over the route, or end it" {
  tab = open_tab("/")
  press(tab, "D2", hand: :finger)
  press(tab, "C2", hand: :second_finger)
  slide(tab, "C1", hand: :second_finger)
  let_go(tab, hand: :second_finger)
  expect tally(tab) == "0 so far · par 4"
  slide(tab, "C2", hand: :finger)
  let_go(tab, hand: :finger)
  expect tally(tab) == "1 so far · par 4"
}

test "the page fits its window, and a long route doesn't move the map" {
  set_time_limit(2m)
  (width, height) = each((1280, 720), (844, 390), phone_size)
  tab = open_tab("/#town-12")
  tab.resize(width, height)
  before = tab.bounding_box(map)
  for turn in tour.levels[11].puzzle.solution[..23] {
    tab.press(match turn {
      :left => "left"
      :straight => "up"
      :right => "right"
    })
  }

  expect tally(tab) == "23 so far · par 24" and tab.bounding_box(map) == before
  expect not tab.overflows_horizontally(css("html"))
}

test "a tap on an arrow takes its street, but rubbing out as far as the arrow doesn't" {
  tab = open_tab("/")
  drag(tab, "D2>C2")
  expect tally(tab) == "1 so far · par 4"
  press(tab, "C2")
  slide(tab, "D2>C2", aside: (0.05, 0.0))
  let_go(tab)
  expect tally(tab) == "0 so far · par 4"
}

// In Soggy Bottom, the red car starts at C2, and D3 is a dead end.
test "dragging back undoes a route that went through a dead end" {
  tab = open_tab("/#town-2")
  press(tab, "C2")
  slide(tab, "C1 D1 D2 D3 D2 C2")
  expect tally(tab) == "6 so far · par 5"
  if each(false, true) {
    let_go(tab)
    press(tab, "C2")
  }

  slide(tab, "D2 D3 D2")
  expect tally(tab) == "3 so far · par 5"
  slide(tab, "D1 C1 C2")
  let_go(tab)
  expect tally(tab) == "0 so far · par 5"
}

test "after undoing into a dead end, a fresh drag drives out of it" {
  tab = open_tab("/#town-2")
  drag(tab, "C2 C1 D1 D2 D3 D2 D3")
  expect tally(tab) == "4 so far · par 5"
  press(tab, "D3")
  slide(tab, "D2")
  expect tally(tab) == "5 so far · par 5"
}

test "a drag out and back that's let go on an arrow stays undone" {
  tab = open_tab("/")
  press(tab, "D2")
  slide(tab, "C2")
  expect tally(tab) == "1 so far · par 4"
  slide(tab, "D2>C2", aside: (0.05, 0.0))
  let_go(tab)
  expect tally(tab) == "0 so far · par 4"
}

test "each of three arrows points down its own street, and a tap on it takes that one" {
  // In the last town, the red car faces west at D2, and can go any way.
  (turn, signpost, arrow) = each(
    (Turn.left, "translate(372.0 272.0) rotate(180.0)", "D2>D3"),
    (Turn.straight, "translate(272.0 172.0) rotate(270.0)", "D2>C2"),
    (Turn.right, "translate(372.0 72.0) rotate(0.0)", "D2>D1"),
  )

  tab = open_tab("/#town-12")
  expect tab.attribute(css("[data-turn={turn.name}]"), "transform") == signpost
  drag(tab, arrow)
  expect (tab.attribute(css("ol li button"), "aria-label") else "").starts_with("1. {turn.spoken}")
}

test "a right click doesn't drive" {
  tab = open_tab("/")
  slide(tab, "C2")
  tab.right_click(map)
  expect tally(tab) == "0 so far · par 4"
  press(tab, "C2")
  expect tally(tab) == "1 so far · par 4"
}

test "a touch that's interrupted doesn't keep the next one from drawing" {
  tab = open_tab("/")
  press(tab, "D2", hand: :finger)
  tab.cancel_touch()
  press(tab, "C2", hand: :second_finger)
  expect tally(tab) == "1 so far · par 4"
}

test "a drag during a replay doesn't undo the win" {
  tab = open_tab("/")
  tab.set_frame_rate(5)
  drive(tab, "RRLSLL")
  tab.click("Replay")
  wait(2500ms)
  drag(tab, "C1 C2")
  wait(6s)
  expect display(tab) == ["Everyone has arrived.", "That took 6 directions, and nobody got wet."]
}

const junctions_and_arrows = "D2 D2>C2 C2 C2>C1 C2>C3 C1 C1>B1 B1 B1>B2 B1>A1 B2"

test "nothing that's done on the map spoils a win, at any stage of its replay" {
  set_time_limit(2m)
  tab = open_tab("/")
  tab.set_frame_rate(2)
  drive(tab, "RRLL")
  is_one_drag = each(false, true)

  // The drag is already under way as the replay starts.
  if is_one_drag { press(tab, "B2") }
  tab.press_in("Replay", "enter")
  for played in 0..=4 {
    for name in junctions_and_arrows.words() {
      if is_one_drag { slide(tab, name) } else { drag(tab, name) }
    }

    expect tally(tab) == "{played} so far · par 4" and tab.count(css(".signpost")) == 0
    wait(1100ms)
  }

  expect display(tab)[0] == "Everyone has arrived."
}

test "only a turn that would put the red car in the lake is marked with a warning" {
  tab = open_tab("/")
  expect tab.count(css(".signpost")) == 1 and tab.count(css(".wet")) == 0
  drive(tab, "R")
  expect tab.count(css(".signpost")) == 2 and tab.attribute(css(".wet"), "data-turn") == "left"
  expect tab.texts(css(".signpost text")) == ["!"]

  // Here a left would float Bo, and leave the red car dry.
  tab.visit("/#town-2")
  expect tab.count(css(".signpost[data-turn=left]")) == 1 and tab.count(css(".wet")) == 0
}
