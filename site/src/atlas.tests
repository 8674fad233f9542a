import test_tabs { BrowserTab, css, open_blank_tab, open_tab, wait }
import ./helpers/game_steps { best, drive, tally }
import ./helpers/phones { fits_across_phone, open_on_phone, phone_height }
import ./helpers/workshop_steps {
  build, edit_a_copy, labels, my_towns, open_workshop, play_a_copy, play_detour, verdict,
}
import ./tour

with test_tabs

test "a postcard's name says whether its town has been won" {
  tab = open_tab("/#town-1")
  drive(tab, "RRLSLL")
  tab.click("Towns")
  expect tab.name_of(css("li:nth-child(1) .postcard"))
    == "1. Little Echo, 2 cars, par 4, 2 of 3 stars"
  expect tab.name_of(css("li:nth-child(2) .postcard"))
    == "2. Soggy Bottom, 2 cars, par 5, 0 of 3 stars"
}

test "every postcard's name has all the words and stars that it shows" {
  entries = List.filled_by(tour.levels.size, index => "\"town-{index + 1}\":{index % 4}")
  tab = open_blank_tab()
  tab.store(:local, "scores", "\{\"best\":\{{entries.join(",")}}}")
  tab.visit("/")
  tab.click("Towns")
  for index in 0..tour.levels.size {
    card = "li:nth-child({index + 1}) .postcard"
    lines = tab.texts(css("{card} > :not(svg, .stars)"))
    stars = tab.count(css("{card} .won"))
    expect stars == index % 4
    expect tab.name_of(css(card)) == "{lines.join(", ").replace(" · ", ", ")}, {stars} of 3 stars"
  }
}

test "each postcard shows its own town, and the open one is marked" {
  tab = open_tab("/#town-2")
  roads = tab.attribute(css(".road"), "d")
  tab.click("Towns")
  expect tab.attribute(css("[aria-label*='Soggy Bottom'] .road"), "d") == roads
  expect tab.attribute(css("[aria-label*='Little Echo'] .road"), "d") != roads
  expect tab.texts(css(".postcard[aria-current] strong")) == ["2. Soggy Bottom"]
}

// Opens Towns, and reads the button for today's town. Its name has to agree with its picture.
fn today(tab: BrowserTab) -> Text {
  tab.click("Towns")
  name = tab.name_of(css(".today"))
  expect name.ends_with(", {tab.count(css(".today .won"))} of 3 stars")
  tab.click("Close")
  name
}

// The test's clock starts just after 09:00 UTC on 2027-03-01.
test "today's town shows its best stars, which the next day's doesn't inherit" {
  set_time_limit(3m)
  tab = open_tab("/")
  tab.set_frame_rate(2)
  tab.click("Towns")
  tab.click("Today's town, 0 of 3 stars")
  expect best(tab) == "Best: 0 of 3 stars"
  for (route, stars) in [("RLLRRLLSRLLRRS", 2), ("RLLRRLLSRLRL", 3), ("RLLRRLLSRLLRRS", 3)] {
    drive(tab, route)
    expect best(tab) == "Best: {stars} of 3 stars"
    tab.click("Restart")
    expect best(tab) == "Best: {stars} of 3 stars"
    expect today(tab) == "Today's town, {stars} of 3 stars"
  }

  wait(24h)
  expect today(tab) == "Today's town, 0 of 3 stars"
  expect tab.address() == "/#daily-2027-03-01" and best(tab) == "Best: 3 of 3 stars"
}

// In Honolulu, the test's clock starts just after 23:00 on February 28.
test "today's stars go by the device's date, even if midnight comes while Towns is open" {
  tab = open_blank_tab()
  tab.set_time_zone("Pacific/Honolulu")
  tab.store(:local, "scores", `{"best":{"town-1":3,"daily-2027-02-28":2,"daily-2027-03-01":1}}`)
  tab.visit("/#town-1")
  wait(59m)
  tab.click("Towns")
  expect tab.name_of(css(".today")) == "Today's town, 2 of 3 stars"
  wait(62s)
  tab.click("Today's town, 1 of 3 stars")
  expect tab.address() == "/#daily-2027-03-01" and best(tab) == "Best: 1 of 3 stars"
}

test "today's town has room for its stars on a phone" {
  tab = open_on_phone("/")
  tab.click("Towns")
  (button, stars) = (tab.bounding_box(css(".today")), tab.bounding_box(css(".today .stars")))
  expect fits_across_phone(tab, css(".today"))
  expect button.x <= stars.x and stars.x + stars.width <= button.x + button.width
  expect button.y <= stars.y and stars.y + stars.height <= button.y + button.height
  expect not tab.overflows_horizontally(css(".today"))
  expect not tab.overflows_horizontally(css(".atlas"))
}

test "the buttons in Towns show without scrolling on a phone, above My towns and the tour" {
  set_time_limit(2m)
  tab = open_on_phone("/")
  for number in 1..=3 { play_a_copy(tab, "town-{number}") }
  tab.click("Towns")
  expect tab.count(css(".my-towns .postcard")) == 3
  expect tab.texts(css(".atlas :is(h3, .building button, .elsewhere button)")) == [
    "Build a town",
    "Edit a copy of this town",
    "Today's town",
    "New hamlet, 3 cars",
    "New village, 4 cars",
    "New city, 5 cars",
    "My towns",
    "The tour",
  ]

  window = tab.bounding_box(css(".atlas"))
  [mine, of_tour] = tab.bounding_boxes(css(".atlas h3")) else panic("there are two headings")
  expect window.y >= 0.0 and mine.y <= min(window.y + window.height, phone_height)
  for button in tab.bounding_boxes(css(".building button, .elsewhere button")) {
    expect window.y <= button.y and button.y + button.height <= mine.y
  }

  expect mine.y < of_tour.y < tab.bounding_box(css(".atlas ol")).y
  expect not tab.overflows_horizontally(css(".atlas"))
}

test "the tour has its heading while My towns is empty" {
  tab = open_tab("/")
  tab.click("Towns")
  expect tab.texts(css(".atlas h3")) == ["The tour"]
}

// Towns asks these before a town or a draft is lost.
const to_remove = "Remove Duck Pond from My towns?"
const to_replace = "Replace your draft?"

// What the page is asking, and then its answers. It's empty if nothing is being asked.
fn question(tab: BrowserTab) -> List<Text> { tab.texts(css("dialog.confirm :is(h2, button)")) }

test "Remove asks first, and once it's agreed to, the town's link still opens at its win" {
  set_time_limit(2m)
  tab = open_tab("/#town-1")
  tab.set_frame_rate(5)
  play_detour(tab)
  drive(tab, "RRLSLL")
  link = tab.address()
  tab.click("Towns")
  for by_escape in [false, true] {
    tab.click("Remove Duck Pond")
    expect question(tab) == [to_remove, "Keep it", "Remove"]
    if by_escape { tab.press("escape") } else { tab.click("Keep it") }
    expect question(tab).is_empty() and tab.texts(css(".my-towns strong")) == ["Duck Pond"]
  }

  tab.double_click("Remove Duck Pond")
  expect question(tab)[0] == to_remove and tab.texts(css(".my-towns strong")) == ["Duck Pond"]
  tab.click("Remove")
  expect tab.texts(css(".atlas h3")) == ["The tour"]
  tab.visit("/#town-2")
  tab.reload()
  expect my_towns(tab).is_empty()
  tab.visit(link)
  expect tally(tab) == "6 so far · par 6" and best(tab) == "Best: 3 of 3 stars"
}

test "a copy asks before it replaces a draft, unless that's in My towns" {
  set_time_limit(2m)
  streets = "A1-B1 B1-C1 C1-C2"
  open: List<Text> = ["A1–B1, open", "B1–C1, open", "C1–C2, open"]
  tab = open_tab("/#workshop")
  build(tab, "Street", streets)
  tab.visit("/#town-1")
  tab.click("Towns")
  for by_escape in [false, true] {
    tab.click("Edit a copy of this town")
    expect question(tab) == [to_replace, "Keep it", "Replace"]
    if by_escape { tab.press("escape") } else { tab.click("Keep it") }
    expect question(tab).is_empty() and tab.is_visible("The tour") and tab.address() == "/#town-1"
  }

  tab.reload()
  open_workshop(tab)
  expect labels(tab, streets) == open and tab.count(css("[aria-label$=', open']")) == 3
  edit_a_copy(tab)
  tab.click("Replace")
  expect tab.value("Name") == "Little Echo" and verdict(tab) == "Ready: par 4."
  expect tab.count(css("dialog")) == 0
  tab.click("Undo")
  expect labels(tab, streets) == open and tab.count(css("[aria-label$=', open']")) == 3
  tab.click("Redo")
  expect verdict(tab) == "Ready: par 4."
  tab.click("Play")
  tab.visit("/#town-2")
  edit_a_copy(tab)
  expect question(tab).is_empty() and tab.value("Name") == "Soggy Bottom"
}

type Work = no_street | renamed | edited | removed

test "it's the draft's streets and its layout that decide whether a copy asks, and not its name" {
  set_time_limit(2m)
  (work, asks) =
    each((Work.no_street, false), (Work.renamed, false), (Work.edited, true), (Work.removed, true))

  tab = open_tab("/#town-1")
  if work != :no_street { play_detour(tab) }
  open_workshop(tab)
  match work {
    :no_street => build(tab, "Picnic", "E4")
    :renamed => tab.type("Name", "Goose Green")
    :edited => tab.click("Turn the red car round")
    :removed => {
      for control in ["Towns", "Remove Duck Pond", "Remove", "Close"] { tab.click(control) }
    }
  }

  tab.visit("/#town-2")
  edit_a_copy(tab)
  expect question(tab).has(to_replace) == asks
  expect tab.address() == if asks { "/#town-2" } else { "/#workshop" }
}

test "a double click or tap doesn't agree, even where the answer appears under it" {
  set_time_limit(2m)
  tab = open_tab("/#town-1")

  // At this size, the question's "Remove" appears just where the postcard's was.
  tab.resize(360, 780)
  play_detour(tab)
  tab.visit("/#town-2")
  edit_a_copy(tab)
  expect verdict(tab) == "Ready: par 5."
  tab.click("Play")
  tab.click("Towns")
  pressed = tab.bounding_box("Remove Duck Pond")
  (x, y) = (pressed.x + pressed.width / 2.0, pressed.y + pressed.height / 2.0)
  if each(false, true) {
    tab.double_click("Remove Duck Pond")
  } else {
    tab.tap("Remove Duck Pond")
    box = tab.bounding_box(css("dialog.confirm"))
    tab.finger_down(css("dialog.confirm"), x - box.x, y - box.y)
    tab.finger_up()
  }

  wait(1s)
  expect question(tab)[0] == to_remove and tab.count(css(".my-towns .postcard")) == 2
  answer = tab.bounding_box("Remove")
  expect answer.x < x < answer.x + answer.width and answer.y < y < answer.y + answer.height
}

test "a question can be answered by keyboard, where a second Enter keeps the town" {
  set_time_limit(2m)
  tab = open_tab("/#town-1")
  play_detour(tab)
  tab.click("Towns")
  tab.press_in("Remove Duck Pond", "enter")
  expect tab.is_focused("Keep it")
  tab.press("enter")
  expect question(tab).is_empty() and tab.is_focused("Remove Duck Pond")
  for key in ["enter", "tab", "enter"] { tab.press(key) }
  expect tab.texts(css(".atlas h3")) == ["The tour"]
  tab.press_in("Edit a copy of this town", "enter")
  expect tab.is_focused("Keep it")
  for key in ["tab", "enter"] { tab.press(key) }
  expect tab.value("Name") == "Duck Pond" and tab.is_focused(css(".toolbox h2"))
}

test "a question fits a phone, with the widest name, and can be answered by touch" {
  set_time_limit(2m)
  name = "W".repeat(24)
  tab = open_on_phone("/#town-1", has_touch_screen: true)
  play_detour(tab, name: name)
  tab.tap("Towns")
  for (control, answer) in [("Remove {name}", "Remove"), ("Edit a copy of this town", "Replace")] {
    tab.tap(control)
    wait(1s)
    expect fits_across_phone(tab, css("dialog.confirm"))
    expect not tab.overflows_horizontally(css("dialog.confirm"))
    expect tab.bounding_box(answer).height >= 40.0
    tab.tap(answer)
  }

  expect tab.address() == "/#workshop" and my_towns(tab).is_empty()
}

test "leaving the town while a copy asks keeps the draft" {
  tab = open_tab("/#workshop")
  build(tab, "Street", "A1-B1")
  draft = tab.stored(:local, "draft")
  tab.visit("/#town-1")
  edit_a_copy(tab)
  expect question(tab)[0] == to_replace
  if each(false, true) { tab.back() } else { tab.visit("/#town-2") }
  expect question(tab).is_empty() and tab.stored(:local, "draft") == draft
}

test "Remove takes off just the town that it asked about, whatever another tab has added" {
  set_time_limit(2m)
  (one, other) = (open_tab("/#town-1"), open_tab("/#town-2"))
  play_detour(one)
  for control in ["Towns", "Remove Duck Pond"] { one.click(control) }
  edit_a_copy(other)
  expect verdict(other) == "Ready: par 5."
  other.click("Play")
  one.click("Remove")
  wait(100ms)
  expect my_towns(other) == ["Soggy Bottom, 2 cars, par 5, 0 of 3 stars"]
}
