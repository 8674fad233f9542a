import test_tabs { BrowserTab, css, open_tab }
import ./helpers/drags { Hand, drag, drag_in_blocks, let_go, press, slide }
import ./helpers/game_steps { place_of }
import ./helpers/layouts { layout_of, parts_of }
import ./helpers/phones { open_on_phone }
import ./helpers/workshop_steps {
  build, cell, edit_a_copy, labels, note, open_workshop, store_draft,
}
import ./layout { Parts }

with test_tabs

test "the first draft is empty and 5 by 4, with lettered columns and numbered rows" {
  tab = open_tab("/")
  open_workshop(tab)
  expect tab.texts(css(".plot .column")) == ["A", "B", "C", "D", "E"]
  expect tab.texts(css(".plot .line")) == ["1", "2", "3", "4"]
  expect tab.count(css("[aria-label$=', land']")) == 20
  expect tab.count(css("[aria-label$=', closed']")) == 31
  expect tab.count(css(".picnic, .car, .junction")) == 0
}

test "the draft is drawn as a town, and is still there after a reload" {
  tab = open_tab("/#workshop")
  build(tab, "Street", "A1-B1 B1-C1 B1-B2 C1-C2 D1-E1 D1-E1")
  build(tab, "Lake", "C2 E4 E4")
  build(tab, "Picnic", "A3 B2")
  build(tab, "Car", "A1-B1 B1-C1 B1-C1")
  tab.reload()
  expect labels(tab, "A1-B1 B1-C1 D1-E1")
    == ["A1–B1, the red car, facing B1", "B1–C1, Bo, facing B1", "D1–E1, closed"]
  expect labels(tab, "C2 E4 A3 B2") == ["C2, lake", "E4, land", "A3, land", "B2, picnic"]
  expect tab.attribute(css(".picnic"), "transform") == "translate(172.0 172.0)"
  expect tab.count(css(".junction")) == 3 and tab.count(css(".slipway")) == 1
  expect place_of(tab, "you") == "147.0 72.0 at 90.0"
  expect place_of(tab, "bo") == "197.0 72.0 at 270.0"
}

test "a car that faces a dead end is swung round, and can be chosen where it's drawn" {
  tab = open_tab("/#workshop")
  build(tab, "Street", "A1-B1 A1-A2")
  build(tab, "Car", "A1-B1")
  expect place_of(tab, "you") == "176.0 72.0 at 270.0"
  build(tab, "Car", "B1")
  expect place_of(tab, "you") == "97.0 72.0 at 270.0"
  build(tab, "Car", "B1")
  expect note(tab) == "Choose a street for a car, or a car to turn it round."
}

// A finger is on a phone, and a mouse at a desktop.
fn open_for(hand: Hand, address: Str) -> BrowserTab {
  if hand == :mouse { open_tab(address) } else { open_on_phone(address) }
}

fn open_streets(tab: BrowserTab) -> Int { tab.count(css("[aria-label$=', open']")) }

test "one drag opens several streets, by mouse or by touch on a phone, and is one edit" {
  set_time_limit(2m)
  hand = each(Hand.mouse, Hand.finger)
  tab = open_for(hand, "/#workshop")
  tab.type("Across", "7")
  build(tab, "Street", "B1-C1")
  drag(tab, "A1 D1 D2 D1", hand: hand)
  expect labels(tab, "A1-B1 B1-C1 C1-D1 D1-D2").all(label => label.ends_with("open"))
  expect open_streets(tab) == 4
  tab.click("Undo")
  expect open_streets(tab) == 1
  tab.click("Redo")
  expect open_streets(tab) == 4

  // Whatever comes next isn't taken for the end of the drag.
  drag(tab, "B1-C1 C1-D1", hand: hand)
  if hand == :finger { tab.tap(cell("F4-G4")) } else { tab.press_in(cell("F4-G4"), "enter") }
  expect labels(tab, "B1-C1 C1-D1 F4-G4") == ["B1–C1, closed", "C1–D1, closed", "F4–G4, open"]
}

test "a click that wobbles changes its street just once" {
  tab = open_tab("/#workshop")
  press(tab, "B2-C2")
  slide(tab, "B2-C2", aside: (0.02, 0.015))
  let_go(tab)
  expect open_streets(tab) == 1
}

test "Enter does nothing during a drag, and uses the tool once that's over" {
  tab = open_tab("/#workshop")
  press(tab, "A1")
  slide(tab, "B1")
  tab.press_in(cell("D4-E4"), "enter")
  slide(tab, "C1")
  let_go(tab)
  expect labels(tab, "D4-E4") == ["D4–E4, closed"] and open_streets(tab) == 2 and note(tab) == ""
  tab.press_in(cell("D4-E4"), "enter")
  expect labels(tab, "D4-E4") == ["D4–E4, open"]
}

test "a press that slides with another tool opens no street, and counts as a tap" {
  tab = open_tab("/#workshop")
  drag(tab, "A1 B1", hand: :finger)
  tab.click("Lake")
  drag(tab, "A3 C3")
  expect labels(tab, "A3 C3") == ["A3, lake", "C3, land"] and open_streets(tab) == 1
}

test "a drag tells of all the cars that it removed, and of a street that it couldn't open" {
  tab = open_tab("/#town-1")
  edit_a_copy(tab)
  drag(tab, "D1 D2 C2 C1")
  expect note(tab) == "Removed the red car and Bo."
  tab.click("Undo")
  expect tab.count(css(".car")) == 2
  drag(tab, "C3 D3 D2")
  expect note(tab) == "A street can't join two lake spots."
  expect labels(tab, "C3-D3 D2-D3") == ["C3–D3, closed", "D2–D3, open"]
}

test "a drag that's let go off the map is over" {
  tab = open_tab("/#workshop")
  drag_in_blocks(tab, [(1.0, 0.0), (-0.78, -0.57)])
  opened = open_streets(tab)
  for name in ["A3", "E3"] { tab.hover(cell(name)) }
  expect open_streets(tab) == opened == 1
}

test "a second finger doesn't take over a drag, or end it" {
  tab = open_tab("/#workshop")
  press(tab, "A1", hand: :finger)
  slide(tab, "B1", hand: :finger)
  press(tab, "A3", hand: :second_finger)
  slide(tab, "C3", hand: :second_finger)
  let_go(tab, hand: :second_finger)
  slide(tab, "C1", hand: :finger)
  let_go(tab, hand: :finger)
  expect open_streets(tab) == 2 and labels(tab, "B1-C1") == ["B1–C1, open"]
  tab.click("Undo")
  expect open_streets(tab) == 0
}

test "a drag can start on the grass outside the outermost spots" {
  set_time_limit(2m)
  hand = each(Hand.mouse, Hand.finger)
  tab = open_for(hand, "/#workshop")
  drag_in_blocks(tab, [(-0.2, 0.0), (4.0, 0.0)], hand: hand)
  expect labels(tab, "A1-B1 B1-C1 C1-D1 D1-E1").all(label => label.ends_with("open"))
  expect open_streets(tab) == 4
  tab.click("Undo")
  expect open_streets(tab) == 0
  drag_in_blocks(tab, [(1.0, 3.5), (1.0, 0.0)], hand: hand)
  expect labels(tab, "B1-B2 B2-B3 B3-B4").all(label => label.ends_with("open"))
  expect open_streets(tab) == 3
  tab.click("Undo")

  tab.visit("/#town-1")
  edit_a_copy(tab)
  drag_in_blocks(tab, [(3.0, -0.2), (3.0, 1.0)], hand: hand)
  expect labels(tab, "D1-D2") == ["D1–D2, closed"] and note(tab) == "Removed the red car."
}

test "a tap on the grass outside the outermost spots changes nothing, with any tool" {
  set_time_limit(2m)
  hand = each(Hand.mouse, Hand.finger)
  tab = open_for(hand, "/#town-1")
  edit_a_copy(tab)
  echo = tab.stored(:local, "draft")
  for tool in ["Street", "Lake", "Picnic", "Car"] {
    tab.click(tool)
    for point in [(-0.68, 1.0), (1.0, -0.68), (3.68, 1.0), (1.0, 2.68)] {
      drag_in_blocks(tab, [point], hand: hand)
      expect tab.stored(:local, "draft") == echo and note(tab) == ""
    }
  }
}

test "a drag from the grass that's let go off the map is over" {
  tab = open_tab("/#workshop")
  drag_in_blocks(tab, [(-0.2, 0.0), (1.0, 0.0), (1.0, -0.8)])
  for name in ["A3", "E3"] { tab.hover(cell(name)) }
  expect open_streets(tab) == 1
}

// The starts are spread evenly over the whole map, right up to its edges, so that they fall on
// spots, on streets and on grass. Each drag joins a row or a column, and follows it to its far end.
test "a drag from anywhere on the map takes every street that it passes over, as one edit" {
  set_time_limit(3m)
  (hand, opens) = each((Hand.mouse, true), (Hand.finger, false))
  tab = open_for(hand, "/#workshop")
  every_street = cells.all(layout_of(parts_of(3, 3, "")))
    .filter_map(it => if it is :street(street) { street } else { none })
  parts = Parts { width: 3, height: 3, streets: if opens { Set() } else { Set.of(every_street) } }
  store_draft(tab, layout_of(parts))
  tab.reload()
  offsets = [-0.62, -0.2, 0.25, 1.0, 1.75, 2.2, 2.62]
  for row, y in offsets {
    for column, x in offsets {
      runs_across = (row + column) % 2 == 0
      (start, aside) = if runs_across { (x, y) } else { (y, x) }
      (line, end) = (aside.round().clamp(0.0, 2.0), if start < 1.0 { 2.0 } else { 0.0 })
      path = [(start, aside), (start, line), (end, line)]
      drag_in_blocks(
        tab,
        path.map(((a, b)) => if runs_across { (a, b) } else { (b, a) }),
        hand: hand,
      )

      passed = every_street.filter(street => {
        (along, across) = if runs_across {
          (street.from.x, street.from.y)
        } else {
          (street.from.y, street.from.x)
        }

        street.runs_east == runs_across
          and F64(across) == line
          and min(start, end) < F64(along) + 0.5 < max(start, end)
      })

      changed = if opens { "open" } else { "closed" }
      expect tab.count(css("[aria-label$=', {changed}']")) == passed.size
      for street in passed {
        expect labels(tab, wording.cell_name(:street(street)))[0].ends_with(changed)
      }

      tab.click("Undo")
      expect tab.is_disabled("Undo")
    }
  }
}

test "a touch that's canceled keeps its streets, and the next drag is another edit" {
  tab = open_tab("/#workshop")
  press(tab, "A1", hand: :finger)
  slide(tab, "C1", hand: :finger)
  tab.cancel_touch()
  expect labels(tab, "A1-B1 B1-C1") == ["A1–B1, open", "B1–C1, open"]
  drag(tab, "A2 B2", hand: :finger)
  expect labels(tab, "A2-B2") == ["A2–B2, open"] and open_streets(tab) == 3
  tab.click("Undo")
  expect labels(tab, "A1-B1 B1-C1 A2-B2") == ["A1–B1, open", "B1–C1, open", "A2–B2, closed"]
  tab.click("Undo")
  expect open_streets(tab) == 0
}

test "a right click opens no street, and an arrow key with Ctrl doesn't move" {
  tab = open_tab("/#workshop")
  tab.right_click(cell("A1-B1"))
  expect open_streets(tab) == 0
  tab.press_in(cell("A1"), "ctrl+right")
  expect tab.is_focused(cell("A1"))
  tab.press("right")
  expect tab.is_focused(cell("A1-B1"))
}
