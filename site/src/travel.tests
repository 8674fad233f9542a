import test_tabs { BrowserTab, css, open_blank_tab, open_tab, wait }
import time
import ./playing { drive, postcard, tally }

with test_tabs

fn title(tab: BrowserTab) -> List<Text> { tab.texts(css("hgroup h2, hgroup .caption")) }

test "choosing a town starts afresh there, and Back returns" {
  tab = open_tab("/")
  drive(tab, "R")
  tab.click("Towns")
  expect tab.texts(css(".postcard small"))[8] == "4 cars · par 15"
  tab.click(postcard("Much Muddling"))
  expect title(tab) == ["Much Muddling", "Town 9 of 12"] and tab.address() == "/#town-9"
  expect tally(tab) == "0 so far · par 15" and tab.count(css(".car")) == 4
  tab.back()
  expect title(tab) == ["Little Echo", "Town 1 of 12"] and tab.count(css(".car")) == 2
}

test "choosing the town that's open keeps its route" {
  tab = open_tab("/")
  drive(tab, "R")
  tab.click("Towns")
  tab.click(postcard("Little Echo"))
  expect tally(tab) == "1 so far · par 4" and not tab.is_visible(css(".atlas"))
}

test "a friend who follows the link to a new town gets the same one" {
  tab = open_tab("/")
  tab.click("Towns")
  tab.click("New city, 5 cars")
  tab.click("Copy link")
  expect (tab.copied() else "").ends_with(tab.address())
  friend = open_tab(tab.address(), browser: "friend")
  expect title(tab)[1] == "A new city" and title(friend) == title(tab)
  expect friend.attribute(css(".road"), "d") == tab.attribute(css(".road"), "d")
  expect friend.count(css(".car")) == 5
}

test "today's town is named by its date" {
  tab = open_blank_tab()
  tab.set_time_zone("UTC")
  tab.visit("/")
  tab.click("Towns")
  tab.click("Today's town, 0 of 3 stars")
  expect title(tab)[1] == "Daily town, {time.date(Clock.now())}" and tab.count(css(".car")) == 4
}

// The test's clock starts just after 09:00 UTC on March 1.
test "the daily town goes by the date on the player's device" {
  (zone, day) = each(("Pacific/Honolulu", "2027-02-28"), ("Asia/Tokyo", "2027-03-01"))
  tab = open_blank_tab()
  tab.set_time_zone(zone)
  tab.visit("/")
  tab.click("Towns")
  tab.click("Today's town, 0 of 3 stars")
  expect tab.address() == "/#daily-{day}" and title(tab)[1] == "Daily town, {day}"
}

test "each size of new town has the cars that its button promises" {
  (size, count) = each(("hamlet", 3), ("village", 4), ("city", 5))
  tab = open_tab("/")
  tab.click("Towns")
  tab.click("New {size}, {count} cars")
  expect title(tab)[1] == "A new {size}" and tab.count(css(".car")) == count
  expect tab.has_text(css(".advice"), "Park all {count} cars")
}

test "a bad link says so, and leaves a town to play" {
  tab = open_tab("/#town-99")
  wait(1s)
  expect tab.is_visible("That link doesn't lead to a town.")
  expect title(tab)[0] == "Little Echo" and tab.address() == "/#town-1"
}

test "each postcard shows its own town, and the open one is marked" {
  tab = open_tab("/#town-2")
  roads = tab.attribute(css(".road"), "d")
  tab.click("Towns")
  expect tab.attribute(css("[aria-label*='Soggy Bottom'] .road"), "d") == roads
  expect tab.attribute(css("[aria-label*='Little Echo'] .road"), "d") != roads
  expect tab.texts(css(".postcard[aria-current] strong")) == ["2. Soggy Bottom"]
}

test "the page opens at the last town if only that is left, and at the first if none is" {
  (solved, address) = each((11, "/#town-12"), (12, "/#town-1"))
  entries = List.filled_by(solved, index => "\"town-{index + 1}\":1")
  tab = open_blank_tab()
  tab.store(:local, "scores", "\{\"best\":\{{entries.join(",")}}}")
  tab.visit("/")
  expect tab.address() == address
}
