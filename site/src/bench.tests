import test_tabs { BrowserTab, css, open_tab, wait }
import ./helpers/game_steps { drive }
import ./helpers/workshop_steps { build, edit_a_copy, labels, note, open_workshop }

with test_tabs

fn garage(tab: BrowserTab) -> List<Text> { tab.texts(css(".bench li div > *")) }

fn size(tab: BrowserTab) -> Text { "{tab.value("Across")} by {tab.value("Down")}" }

const echo_cars: List<Text> = ["The red car", "D1–D2, facing D2", "Bo", "C2–D2, facing C2"]

test "a copy has the town's name and starting layout, and one Undo brings back the old draft" {
  tab = open_tab("/#town-1")
  drive(tab, "RR")
  open_workshop(tab)
  expect tab.is_disabled("Undo") and tab.is_disabled("Redo")
  build(tab, "Picnic", "E4")
  tab.back()
  edit_a_copy(tab)
  expect tab.value("Name") == "Little Echo" and size(tab) == "4 by 3" and garage(tab) == echo_cars
  tab.click("Undo")
  expect tab.value("Name") == "" and size(tab) == "5 by 4" and labels(tab, "E4") == ["E4, picnic"]
  tab.click("Redo")
  expect tab.value("Name") == "Little Echo" and garage(tab) == echo_cars and tab.is_disabled("Redo")
}

test "cars can be turned round and removed, and the later ones move up" {
  tab = open_tab("/#town-1")
  edit_a_copy(tab)
  build(tab, "Car", "A1-B1")
  tab.click("Turn the red car round")
  expect garage(tab)[1] == "D1–D2, facing the dead end at D1" and garage(tab)[4] == "Goldie"
  tab.click("Remove the red car")
  expect garage(tab) == ["The red car", "C2–D2, facing C2", "Bo", "A1–B1, facing B1"]
  expect note(tab) == "Removed the red car."
}

test "a name is cut to 24 characters, and a spell of typing is one edit" {
  tab = open_tab("/#town-1")
  edit_a_copy(tab)
  tab.type("Name", "🦆".repeat(26))
  expect tab.value("Name") == "🦆".repeat(24)
    and note(tab) == "A name can have up to 24 characters."
  tab.click("Street")
  tab.type("Name", "Duck Pond")
  tab.click("Undo")
  expect tab.value("Name") == "🦆".repeat(24)
  tab.click("Undo")
  expect tab.value("Name") == "Little Echo"
  tab.type("Name", "Mere")
  expect tab.is_disabled("Redo")
  tab.reload()
  expect tab.value("Name") == "Mere"
}

test "an edit that's refused, or changes nothing, is no step to undo" {
  tab = open_tab("/#town-1")
  edit_a_copy(tab)
  tab.type("Down", "4")
  tab.click("Undo")
  build(tab, "Picnic", "B2 D3")
  expect note(tab) == "The picnic has to be on land."
  tab.type("Name", "Little Echo")
  tab.click("Redo")
  expect size(tab) == "4 by 4" and note(tab) == ""
}

test "two tabs share the draft, and neither can undo the other's work" {
  (one, other) = (open_tab("/#workshop"), open_tab("/#workshop"))
  build(one, "Street", "A1-B1")
  one.type("Name", "One")
  wait(100ms)
  build(other, "Street", "B1-C1")
  wait(100ms)
  expect one.is_disabled("Undo") and labels(one, "A1-B1 B1-C1") == ["A1–B1, open", "B1–C1, open"]
  other.click("Undo")
  wait(100ms)
  for tab in [one, other] {
    expect tab.value("Name") == "One"
    expect labels(tab, "A1-B1 B1-C1") == ["A1–B1, open", "B1–C1, closed"]
  }
}
