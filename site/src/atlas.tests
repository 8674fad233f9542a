import test_tabs { BrowserTab, css, open_blank_tab, open_tab, wait }
import ./helpers/game_steps { best, drive }
import ./helpers/phones { fits_across_phone, open_on_phone, phone_height }
import ./helpers/workshop_steps { play_a_copy }
import ./tour

with test_tabs

test "a postcard's name says whether its town has been won" {
  tab = open_tab("/#town-1")
  drive(tab, "RRLSLL")
  tab.click("Towns")
  expect tab.name_of(css("li:nth-child(1) .postcard"))
    == "1. Little Echo, 2 cars, par 4, 2 of 3 stars"
  expect tab.name_of(css("li:nth-child(2) .postcard"))
    == "2. Soggy Bottom, 2 cars, par 5, 0 of 3 stars"
}

test "every postcard's name has all the words and stars that it shows" {
  entries = List.filled_by(tour.levels.size, index => "\"town-{index + 1}\":{index % 4}")
  tab = open_blank_tab()
  tab.store(:local, "scores", "\{\"best\":\{{entries.join(",")}}}")
  tab.visit("/")
  tab.click("Towns")
  for index in 0..tour.levels.size {
    card = "li:nth-child({index + 1}) .postcard"
    lines = tab.texts(css("{card} > :not(svg, .stars)"))
    stars = tab.count(css("{card} .won"))
    expect stars == index % 4
    expect tab.name_of(css(card)) == "{lines.join(", ").replace(" · ", ", ")}, {stars} of 3 stars"
  }
}

// Opens Towns, and reads the button for today's town. Its name has to agree with its picture.
fn today(tab: BrowserTab) -> Text {
  tab.click("Towns")
  name = tab.name_of(css(".today"))
  expect name.ends_with(", {tab.count(css(".today .won"))} of 3 stars")
  tab.click("Close")
  name
}

// The test's clock starts just after 09:00 UTC on 2027-03-01.
test "today's town shows its best stars, which the next day's doesn't inherit" {
  set_time_limit(3m)
  tab = open_tab("/")
  tab.set_frame_rate(2)
  tab.click("Towns")
  tab.click("Today's town, 0 of 3 stars")
  expect best(tab) == "Best: 0 of 3 stars"
  for (route, stars) in [("RLLRRLLSRLLRRS", 2), ("RLLRRLLSRLRL", 3), ("RLLRRLLSRLLRRS", 3)] {
    drive(tab, route)
    expect best(tab) == "Best: {stars} of 3 stars"
    tab.click("Restart")
    expect best(tab) == "Best: {stars} of 3 stars"
    expect today(tab) == "Today's town, {stars} of 3 stars"
  }

  wait(24h)
  expect today(tab) == "Today's town, 0 of 3 stars"
  expect tab.address() == "/#daily-2027-03-01" and best(tab) == "Best: 3 of 3 stars"
}

// In Honolulu, the test's clock starts just after 23:00 on February 28.
test "today's stars go by the device's date, even if midnight comes while Towns is open" {
  tab = open_blank_tab()
  tab.set_time_zone("Pacific/Honolulu")
  tab.store(:local, "scores", `{"best":{"town-1":3,"daily-2027-02-28":2,"daily-2027-03-01":1}}`)
  tab.visit("/#town-1")
  wait(59m)
  tab.click("Towns")
  expect tab.name_of(css(".today")) == "Today's town, 2 of 3 stars"
  wait(62s)
  tab.click("Today's town, 1 of 3 stars")
  expect tab.address() == "/#daily-2027-03-01" and best(tab) == "Best: 1 of 3 stars"
}

test "today's town has room for its stars on a phone" {
  tab = open_on_phone("/")
  tab.click("Towns")
  (button, stars) = (tab.bounding_box(css(".today")), tab.bounding_box(css(".today .stars")))
  expect fits_across_phone(tab, css(".today"))
  expect button.x <= stars.x and stars.x + stars.width <= button.x + button.width
  expect button.y <= stars.y and stars.y + stars.height <= button.y + button.height
  expect not tab.overflows_horizontally(css(".today"))
  expect not tab.overflows_horizontally(css(".atlas"))
}

test "the buttons in Towns show without scrolling on a phone, above My towns and the tour" {
  set_time_limit(2m)
  tab = open_on_phone("/")
  for number in 1..=3 { play_a_copy(tab, "town-{number}") }
  tab.click("Towns")
  expect tab.count(css(".my-towns .postcard")) == 3
  expect tab.texts(css(".atlas :is(h3, .building button, .elsewhere button)")) == [
    "Build a town",
    "Edit a copy of this town",
    "Today's town",
    "New hamlet, 3 cars",
    "New village, 4 cars",
    "New city, 5 cars",
    "My towns",
    "The tour",
  ]

  window = tab.bounding_box(css(".atlas"))
  [mine, of_tour] = tab.bounding_boxes(css(".atlas h3")) else panic("there are two headings")
  expect window.y >= 0.0 and mine.y <= min(window.y + window.height, phone_height)
  for button in tab.bounding_boxes(css(".building button, .elsewhere button")) {
    expect window.y <= button.y and button.y + button.height <= mine.y
  }

  expect mine.y < of_tour.y < tab.bounding_box(css(".atlas ol")).y
  expect not tab.overflows_horizontally(css(".atlas"))
}

test "the tour has its heading while My towns is empty" {
  tab = open_tab("/")
  tab.click("Towns")
  expect tab.texts(css(".atlas h3")) == ["The tour"]
}
