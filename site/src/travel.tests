import test_tabs { css, open_blank_tab, open_tab, wait }
import time
import ./helpers/game_steps { best, copied_link, drive, postcard, tally, title }
import ./helpers/handwritten { detour, home_link }
import ./helpers/phones { open_on_phone }
import ./helpers/workshop_steps { edit_a_copy, verdict }

with test_tabs

test "choosing a town starts afresh there, and Back returns" {
  tab = open_tab("/")
  drive(tab, "R")
  tab.click("Towns")
  expect tab.texts(css(".postcard small"))[8] == "4 cars · par 15"
  tab.click(postcard("Much Muddling"))
  expect title(tab) == ["Much Muddling", "Town 9 of 12"] and tab.address() == "/#town-9"
  expect tally(tab) == "0 so far · par 15" and tab.count(css(".car")) == 4
  tab.back()
  expect title(tab) == ["Little Echo", "Town 1 of 12"] and tab.count(css(".car")) == 2
}

test "choosing the town that's open keeps its route" {
  tab = open_tab("/")
  drive(tab, "R")
  tab.click("Towns")
  tab.click(postcard("Little Echo"))
  expect tally(tab) == "1 so far · par 4" and not tab.is_visible(css(".atlas"))
}

test "a friend who follows the link to a new town gets the same one" {
  tab = open_tab("/")
  tab.click("Towns")
  tab.click("New city, 5 cars")
  expect copied_link(tab) == tab.address()
  friend = open_tab(tab.address(), browser: "friend")
  expect title(tab)[1] == "A new city" and title(friend) == title(tab)
  expect friend.attribute(css(".road"), "d") == tab.attribute(css(".road"), "d")
  expect friend.count(css(".car")) == 5
}

test "today's town is named by its date" {
  tab = open_blank_tab()
  tab.set_time_zone("UTC")
  tab.visit("/")
  tab.click("Towns")
  tab.click("Today's town, 0 of 3 stars")
  expect title(tab)[1] == "Daily town, {time.date(Clock.now())}" and tab.count(css(".car")) == 4
}

// The test's clock starts just after 09:00 UTC on March 1.
test "the daily town goes by the date on the player's device" {
  (zone, day) = each(("Pacific/Honolulu", "2027-02-28"), ("Asia/Tokyo", "2027-03-01"))
  tab = open_blank_tab()
  tab.set_time_zone(zone)
  tab.visit("/")
  tab.click("Towns")
  tab.click("Today's town, 0 of 3 stars")
  expect tab.address() == "/#daily-{day}" and title(tab)[1] == "Daily town, {day}"
}

test "each size of new town has the cars that its button promises" {
  (size, count) = each(("hamlet", 3), ("village", 4), ("city", 5))
  tab = open_tab("/")
  tab.click("Towns")
  tab.click("New {size}, {count} cars")
  expect title(tab)[1] == "A new {size}" and tab.count(css(".car")) == count
  expect tab.has_text(css(".advice"), "Park all {count} cars")
}

test "a bad link says so, and leaves a town to play" {
  tab = open_tab("/#town-99")
  wait(1s)
  expect tab.is_visible("That link doesn't lead to a town.")
  expect title(tab)[0] == "Little Echo" and tab.address() == "/#town-1"
}

test "the page opens at the last town if only that is left, and at the first if none is" {
  (solved, address) = each((11, "/#town-12"), (12, "/#town-1"))
  entries = List.filled_by(solved, index => "\"town-{index + 1}\":1")
  tab = open_blank_tab()
  tab.store(:local, "scores", "\{\"best\":\{{entries.join(",")}}}")
  tab.visit("/")
  expect tab.address() == address
}

test "a home-made town plays like any other, and leads on to a new village" {
  tab = open_tab(home_link(detour))
  tab.set_frame_rate(4)
  expect title(tab) == ["My town", "A home-made town"] and tally(tab) == "0 so far · par 6"
  drive(tab, "RRL")
  tab.reload()
  tab.click("Hint")
  expect tally(tab) == "3 so far · par 6" and tab.texts(css("button.hinted")) == ["Straight on"]
  drive(tab, "SLL")
  tab.click("Replay")
  wait(10s)
  expect best(tab) == "Best: 3 of 3 stars"
  tab.click("Next town")
  expect title(tab)[1] == "A new village"
}

test "a home-made town's stars and route survive renaming, and no other change" {
  tab = open_tab(home_link(detour, "One"))
  drive(tab, "RRLSLL")
  tab.visit(home_link(detour, "Two"))
  expect title(tab)[0] == "Two"
  expect best(tab) == "Best: 3 of 3 stars" and tally(tab) == "6 so far · par 6"

  // The first has an empty row more, and the second an empty spot for a lake.
  for layout in ["4x4.B2.D2sC2w.3122323011440000", "4x3.B2.D2sC2w.312232301140"] {
    tab.visit(home_link(layout, "Two"))
    expect best(tab) == "Best: 0 of 3 stars" and tally(tab) == "0 so far · par 6"
  }
}

test "a link that's damaged, breaks a rule or isn't ready leaves the open town as it is" {
  set_time_limit(2m)
  tab = open_tab(home_link(detour, "Pond"))
  drive(tab, "R")
  for link in [
    home_link("4x3.B2.D2sC2w.333232301144"),  // Little Echo, with C1–D1 open.
    home_link("4x3.B2.D2s.332232301144"),
    home_link("4x3.B2.D2sC2wC1nB1wA1wA2s.332232301144"),
    home_link("4x3.B2.D2sC2wD2e.332232301144"),  // Two cars are on C2–D2.
    home_link("8x3.B2.D2sC2w.332200003230000011440000"),
    home_link("4x3..D2sC2w.332232301144"),
    home_link(detour, "Pond")[..28],
    home_link(detour, "Pond").replace("3122", "3322"),
  ] {
    tab.visit(link)
    expect tab.is_visible("That link doesn't lead to a town.")
    expect title(tab)[0] == "Pond" and tally(tab) == "1 so far · par 6"
    expect tab.address() == home_link(detour, "Pond")
    tab.click("Dismiss")
  }
}

test "the widest name fits on a phone" {
  tab = open_on_phone(home_link(detour, "W".repeat(24)))
  expect title(tab)[0] == "W".repeat(24) and not tab.overflows_horizontally(css("html"))
}

test "a link that takes a long search still opens, and a copy of its town is ready" {
  set_time_limit(2m)
  tab = open_tab("/#home-7x5.A1.B4sC4nD4eD1nD4n.33333221032330323333223323301011110-VGFuZ2xl.611")
  expect title(tab) == ["Tangle", "A home-made town"] and tally(tab) == "0 so far · par 18"
  edit_a_copy(tab)
  expect verdict(tab) == "Ready: par 18."
}

test "a bad link leaves the workshop open" {
  tab = open_tab("/#workshop")
  tab.visit("/#home-4x3")
  expect tab.is_visible("That link doesn't lead to a town.")
  expect tab.address() == "/#workshop" and tab.is_visible("Workshop")
}
