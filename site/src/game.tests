import test_tabs { css, open_blank_tab, open_tab, wait }
import ./helpers/game_steps { display, drive, place_of, postcard, tally }

with test_tabs

// The routes are the ones that places.tests pins. That runs as native code, so these also show that
// a browser makes the same towns.
test "stars are saved under the town that they were won in, and no other" {
  (slug, route, next_caption) = each(
    ("town-2", "RRRRL", "Town 3 of 12"),
    ("daily-2027-01-08", "RLSLSLLLRRSS", "A new village"),
    ("hamlet-7", "RRLLSLRRS", "A new hamlet"),
    ("village-4294967295", "SRRRLSSSRLRSR", "A new village"),
    ("city-5", "LLRRSLLLRRSLLRSRSR", "A new city"),
  )

  set_time_limit(2m)
  tab = open_tab("/#{slug}")
  tab.set_frame_rate(5)
  drive(tab, route)
  wait(2s)
  expect tab.stored(:local, "scores") == "\{\"best\":\{\"{slug}\":3}}"

  // Moving on takes no stars along.
  tab.click("Next town")
  expect tab.texts(css(".caption")) == [next_caption] and tab.address() != "/#{slug}"
  expect tab.stored(:local, "scores") == "\{\"best\":\{\"{slug}\":3}}"
}

test "a win saves the stars that it earned, beside those of earlier visits" {
  tab = open_blank_tab()
  tab.store(:local, "scores", `{"best":{"town-1":2,"town-12":3,"city-5":1}}`)
  tab.visit("/")
  drive(tab, "RRRSSSLLS")
  expect tab.stored(:local, "scores") == `{"best":{"town-1":2,"town-12":3,"city-5":1,"town-2":1}}`
  tab.click("Restart")
  drive(tab, "SRLSRLR")
  expect tab.stored(:local, "scores") == `{"best":{"town-1":2,"town-12":3,"city-5":1,"town-2":2}}`
}

test "hints are free" {
  tab = open_tab("/")
  for _ in 0..4 {
    tab.click("Hint")
    tab.click(css("button.hinted"))
  }

  expect tab.stored(:local, "scores") == `{"best":{"town-1":3}}`

  // There's nothing left to hint at, even while the win is replayed.
  tab.click("Replay")
  tab.press("h")
  expect display(tab)[0] == "Where to?"
}

test "a player who ignores a hint gets the next from where they are" {
  tab = open_tab("/")
  drive(tab, "RRL")
  tab.click("Hint")
  expect display(tab) == ["Try going left.", "Everyone can be parked in 1 more direction."]
  drive(tab, "S")
  tab.click("Hint")
  expect display(tab) == ["Try going left.", "Everyone can be parked in 2 more directions."]
}

test "a reload keeps the town and the route" {
  tab = open_tab("/#town-2")
  drive(tab, "RR")
  tab.reload()
  expect tab.is_visible("Soggy Bottom") and tally(tab) == "2 so far · par 5"
}

test "a route is still there after a look at another town" {
  tab = open_tab("/")
  drive(tab, "R")
  tab.click("Towns")
  tab.click(postcard("Soggy Bottom"))
  tab.back()
  expect tally(tab) == "1 so far · par 4" and place_of(tab, "you") == "297.0 172.0 at 270.0"
}

test "a browser with no room to save can still be played to a win" {
  tab = open_tab("/")
  tab.set_storage_full(true)
  drive(tab, "RRLL")
  wait(2s)
  expect tab.is_visible("None shorter!")
}

test "a win is celebrated only once the cars have come to rest" {
  tab = open_tab("/")
  drive(tab, "RRLL")
  expect not tab.is_visible("Next town")
  wait(2s)
  expect tab.is_visible("Next town")
}

test "with reduced motion, the cars go straight to where they end up" {
  tab = open_tab("/")
  tab.set_reduced_motion(true)
  drive(tab, "R")
  wait(100ms)
  expect place_of(tab, "you") == "297.0 172.0 at 270.0"
}

test "the satnav admits it when a hint's search gives up" {
  set_time_limit(2m)
  tab = open_tab("/#city-196")
  drive(tab, "RLRLRL")
  tab.click("Hint")
  expect display(tab) == [
    "Recalculating…",
    "I couldn't try every way. Undo 5 directions to get back to one that I know.",
  ]
}
