// Whole visits to the workshop, from building a town to playing it.
import test_tabs { BrowserTab, css, open_blank_tab, open_tab, wait }
import ./helpers/game_steps { Move, best, copied_link, drive, tally, title }
import ./helpers/layouts { open_city }
import ./helpers/phones { open_on_phone, phone_height }
import ./helpers/workshop_steps {
  build, build_detour, cell, edit_a_copy, labels, my_towns, note, open_workshop, store_draft,
  verdict,
}

with test_tabs

fn is_locked(tab: BrowserTab) -> Bool { tab.is_disabled("Play") and tab.is_disabled("Copy link") }

// Goes to a control by Tab, or by Shift and Tab, and presses Enter there.
fn reach_and_press(tab: BrowserTab, target: Str, key: Str = "tab") {
  for _ in 0..20 {
    if tab.is_focused(target) { break }
    tab.press(key)
  }

  expect tab.is_focused(target)
  tab.press("enter")
}

fn press_all(tab: BrowserTab, keys: Str) {
  for key in keys.words() { tab.press(key) }
}

test "a town can be built and won by keyboard alone" {
  set_time_limit(3m)
  tab = open_tab("/")
  reach_and_press(tab, "Towns")
  reach_and_press(tab, "Build a town")
  expect verdict(tab) == "Add a picnic." and is_locked(tab)

  // The first Enter is on A1, where the street tool does nothing.
  reach_and_press(tab, cell("A1"))
  press_all(tab, "right enter right right space left down enter")
  expect labels(tab, "A1-B1 B1-C1 B1-B2") == ["A1–B1, open", "B1–C1, open", "B1–B2, open"]
  reach_and_press(tab, "Picnic", key: "shift+tab")
  press_all(tab, "tab tab down down down enter")
  expect verdict(tab) == "Add at least two cars." and is_locked(tab)
  reach_and_press(tab, "Car", key: "shift+tab")
  press_all(tab, "tab up up up up up left enter right right enter enter")
  expect verdict(tab) == "The red car can't reach the picnic." and is_locked(tab)
  reach_and_press(tab, "Street", key: "shift+tab")
  press_all(tab, "tab tab tab tab left down down down enter")
  expect verdict(tab) == "No list brings everyone home." and is_locked(tab)
  press_all(tab, "up right enter")
  expect verdict(tab) == "Ready: par 4." and tab.is_enabled("Copy link")

  drawn = tab.texts(css(".bench li"))
  tab.reload()
  expect verdict(tab) == "Ready: par 4." and tab.texts(css(".bench li")) == drawn
  reach_and_press(tab, "Play")
  press_all(tab, "right left up left")
  expect title(tab) == ["My town", "A home-made town"] and best(tab) == "Best: 3 of 3 stars"
}

test "the same cars in another order make another town" {
  set_time_limit(2m)
  tab = open_tab("/#workshop")
  build(tab, "Street", "A1-B1 B1-C1 B1-B2 B2-B3 B2-C2")
  build(tab, "Picnic", "B3")
  build(tab, "Car", "A1-B1 B1-C1 B1-C1")
  expect verdict(tab) == "Ready: par 4."
  tab.click("Play")
  drive(tab, "RLSL")
  tab.back()
  tab.click("Remove the red car")
  expect labels(tab, "B1-C1") == ["B1–C1, the red car, facing B1"]
  expect verdict(tab) == "Add at least two cars."
  build(tab, "Car", "A1-B1")
  expect labels(tab, "A1-B1") == ["A1–B1, Bo, facing B1"] and verdict(tab) == "Ready: par 6."
  tab.click("Play")
  expect best(tab) == "Best: 0 of 3 stars" and tally(tab) == "0 so far · par 6"
  drive(tab, "SSRLSL")
  expect my_towns(tab)
    == ["My town, 2 cars, par 6, 3 of 3 stars", "My town, 2 cars, par 4, 3 of 3 stars"]
}

test "a copy of a town that's been won starts with no stars and no route" {
  set_time_limit(2m)
  tab = open_tab("/#town-1")
  drive(tab, "RRLL")
  edit_a_copy(tab)
  expect verdict(tab) == "Ready: par 4."
  build(tab, "Street", "C1-D1")
  expect verdict(tab) == "No list brings everyone home."
  tab.click("Undo")
  tab.click("Turn the red car round")
  expect verdict(tab) == "Ready: par 5."
  tab.click("Undo")
  expect verdict(tab) == "Ready: par 4."
  tab.click("Play")
  expect title(tab) == ["Little Echo", "A home-made town"]
  expect best(tab) == "Best: 0 of 3 stars" and tally(tab) == "0 so far · par 4"
  tab.visit("/#town-1")
  expect best(tab) == "Best: 3 of 3 stars" and tally(tab) == "4 so far · par 4"
}

test "an edit is refused with its reason, or says what it removed, and one Undo takes it back" {
  set_time_limit(2m)
  tab = open_tab("/#town-1")
  edit_a_copy(tab)
  echo = tab.stored(:local, "draft")
  for (tool, name, reason) in [
    ("Lake", "B2", "The picnic can't be flooded. Move it first."),
    ("Street", "C3-D3", "A street can't join two lake spots."),
    ("Car", "B1-B2", "A car can't start on a street that ends at the picnic."),
    ("Car", "B3-C3", "A car can't start on a street that ends in the lake."),
  ] {
    build(tab, tool, name)
    expect note(tab) == reason and tab.stored(:local, "draft") == echo
  }

  build(tab, "Lake", "C2")
  expect note(tab) == "Removed Bo and the street C2–C3."
    and verdict(tab) == "Add at least two cars."
  expect labels(tab, "C2-C3 C2-D2") == ["C2–C3, closed", "C2–D2, open"]
  tab.click("Undo")
  expect verdict(tab) == "Ready: par 4."
  tab.type("Across", "3")
  expect note(tab) == "Removed the red car, Bo, 2 streets and 1 lake spot."
  expect tab.count(css(".car")) == 0 and tab.count(cell("D1")) == 0
  tab.click("Undo")
  expect tab.count(css(".car")) == 2 and labels(tab, "D3") == ["D3, lake"]
  expect tab.stored(:local, "draft") == echo
}

const odd_name = "Zoë's <b>#1</b> 50% 🦆"

test "a friend's link opens the town that was built, and leaves their own draft alone" {
  set_time_limit(2m)
  builder = open_tab("/#town-1")
  build_detour(builder, name: odd_name)
  link = copied_link(builder)
  friend = open_tab("/#workshop", browser: "friend")
  build(friend, "Picnic", "E4")
  own = friend.stored(:local, "draft")
  friend.visit(link)
  expect title(friend) == [odd_name, "A home-made town"]
  drive(friend, "RRLSLL")
  expect best(friend) == "Best: 3 of 3 stars"
  expect copied_link(friend) == link
  expect friend.stored(:local, "draft") == own and own is not none
  expect my_towns(friend).is_empty()
}

test "a renamed town opens won, has one postcard, and keeps its stars when that's removed" {
  set_time_limit(2m)
  tab = open_tab("/#town-1")
  build_detour(tab, name: odd_name)
  link = copied_link(tab)
  tab.click("Play")
  drive(tab, "RRLSLL")
  open_workshop(tab)
  tab.type("Name", "Duck Pond")
  build(tab, "Street", "C1-D1 C1-D1")
  expect verdict(tab) == "Ready: par 6."
  tab.click("Play")
  expect title(tab)[0] == "Duck Pond" and tab.is_visible("None shorter!")
  tab.visit(link)
  expect my_towns(tab) == ["Duck Pond, 2 cars, par 6, 3 of 3 stars"]
  tab.click("Towns")
  tab.click("Remove Duck Pond")
  tab.click("Remove")
  tab.visit("/#town-2")
  tab.reload()
  tab.visit(link)
  expect best(tab) == "Best: 3 of 3 stars" and my_towns(tab).is_empty()
}

fn open_hard_city() -> BrowserTab {
  tab = open_blank_tab()
  store_draft(tab, open_city("A1>B1 B2>B3 C3>D3 E2>E1 A5>A4"))
  tab.visit("/#workshop")
  tab
}

test "a town that's too hard to check says so, and can't be played even by its link" {
  set_time_limit(2m)
  tab = open_hard_city()
  expect verdict(tab) == "Too tangled to check." and is_locked(tab)
  tab.visit("/#home-{(tab.stored(:local, "draft") else "").replace("\"", "")}")
  expect tab.is_visible("That link doesn't lead to a town.") and tab.address() == "/#workshop"
}

test "editing goes on during a check, and the verdict that stays is the latest draft's" {
  set_time_limit(2m)
  tab = open_hard_city()
  for name in ["Minty", "Violet", "Goldie"] {
    tab.click("Remove {name}")
    expect tab.texts(css(".verdict")) == ["Checking…"] and is_locked(tab)
  }

  expect verdict(tab) == "Ready: par 11."
  wait(20s)
  expect verdict(tab) == "Ready: par 11."

  // Being ready doesn't carry over to the next edit, even for a moment.
  tab.click("Undo")
  expect tab.texts(css(".verdict")) == ["Checking…"] and is_locked(tab)
}

test "the largest town can be edited by touch on a phone, with its verdict in sight" {
  set_time_limit(2m)
  tab = open_on_phone("/#town-12")
  edit_a_copy(tab)
  for (tool, name) in [("Lake", "A4"), ("Picnic", "C1"), ("Street", "A2-A3"), ("Car", "A2-A3")] {
    tab.tap(tool)
    tab.tap(cell(name))
  }

  tab.tap("Turn Minty round")
  tab.tap("Remove Bo")
  expect labels(tab, "A4 C1 A2-A3") == ["A4, lake", "C1, picnic", "A2–A3, Violet, facing A2"]
  expect not tab.overflows_horizontally(css("html"))
  (top, report) = (tab.bounding_box(css("h1")), tab.bounding_box(css(".report")))
  expect report.y + report.height - top.y <= phone_height
}

test "nothing that's pressed at random breaks the workshop" {
  set_time_limit(3m)
  tab = open_tab("/#town-4")
  tab.set_frame_rate(10)
  edit_a_copy(tab)
  tab.run_random_steps(60)
}

// If this fails, the towns that browsers have saved are lost, or their stars or routes are.
test "a draft, its postcard, its stars and its route open as they were saved" {
  set_time_limit(2m)
  tab = open_blank_tab()
  for (key, saved) in [
    ("draft", `"4x3.B2.D2sC2w.312232301144-RHVjayBQb25k.994"`),
    ("my-towns", `[{"word":"4x3.B2.D2sC2w.312232301144-RHVjayBQb25k.994","par":6}]`),
    ("scores", `{"best":{"home-4x3.B2.D2sC2w.312232301144":2}}`),
    ("route/home-4x3.B2.D2sC2w.312232301144", "right right left\n"),
  ] {
    tab.store(:local, key, saved)
  }

  tab.visit("/")
  expect my_towns(tab) == ["Duck Pond, 2 cars, par 6, 2 of 3 stars"]
  open_workshop(tab)
  expect tab.value("Name") == "Duck Pond" and verdict(tab) == "Ready: par 6."
  tab.click("Play")
  expect tally(tab) == "3 so far · par 6"
}

test "a draft that can't be saved says so, until it can be" {
  warning = "Your draft couldn't be saved on this device."
  tab = open_tab("/#workshop")
  tab.set_storage_full(true)
  build(tab, "Street", "A1-B1 B1-C1")
  expect tab.is_visible(warning) and labels(tab, "A1-B1 B1-C1") == ["A1–B1, open", "B1–C1, open"]
  tab.set_storage_full(false)
  build(tab, "Street", "B1-C1")
  expect not tab.is_visible(warning)
  tab.reload()
  expect labels(tab, "A1-B1 B1-C1") == ["A1–B1, open", "B1–C1, closed"]
}

test "a saved draft that makes no sense gives way to an empty one" {
  tab = open_tab("/#workshop")
  tab.store(:local, "draft", each("nonsense", `"9x9.Z1"`))
  tab.reload()
  build(tab, "Picnic", "E4")
  expect labels(tab, "E4") == ["E4, picnic"]
}
