import test_tabs { BrowserTab, css, open_blank_tab, open_tab, wait }
import time
import ./playing { drive, tally }

with test_tabs

fn title(tab: BrowserTab) -> List<Text> { tab.texts(css("hgroup h2, hgroup .caption")) }

test "choosing a town starts afresh there, and Back returns" {
  tab = open_tab("/")
  drive(tab, "R")
  tab.click("Towns")
  expect tab.texts(css(".postcard small"))[8] == "4 cars · par 15"
  tab.click("Much Muddling")
  expect title(tab) == ["Much Muddling", "Town 9 of 12"] and tab.address() == "/#town-9"
  expect tally(tab) == "0 so far · par 15" and tab.count(css(".car")) == 4
  tab.back()
  expect title(tab) == ["Little Echo", "Town 1 of 12"] and tab.count(css(".car")) == 2
}

test "choosing the town that's open keeps its route" {
  tab = open_tab("/")
  drive(tab, "R")
  tab.click("Towns")
  tab.click("Little Echo")
  expect tally(tab) == "1 so far · par 4" and not tab.is_visible("Today's town")
}

test "a friend who follows the link to a new town gets the same one" {
  tab = open_tab("/")
  tab.click("Towns")
  tab.click("New city, 5 cars")
  tab.click("Copy link")
  expect (tab.copied() else "").ends_with(tab.address())
  friend = open_tab(tab.address(), browser: "friend")
  expect title(tab)[1] == "A new city" and title(friend) == title(tab)
  expect friend.attribute(css(".road"), "d") == tab.attribute(css(".road"), "d")
  expect friend.count(css(".car")) == 5
}

test "today's town is named by its date" {
  tab = open_blank_tab()
  tab.set_time_zone("UTC")
  tab.visit("/")
  tab.click("Towns")
  tab.click("Today's town")
  expect title(tab)[1] == "Daily town, {time.date(Clock.now())}" and tab.count(css(".car")) == 4
}

test "a bad link says so, and leaves a town to play" {
  tab = open_tab("/#town-99")
  wait(1s)
  expect tab.is_visible("That link doesn't lead to a town.")
  expect title(tab)[0] == "Little Echo" and tab.address() == "/#town-1"
}
