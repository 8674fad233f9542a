import test_tabs { css, open_tab }
import ./helpers/game_steps { drive, tally }
import ./helpers/workshop_steps { cell, open_workshop }

with test_tabs

test "the keys steer, undo and restart" {
  tab = open_tab("/")
  for key in ["down", "right", "right", "left", "down", "backspace"] { tab.press(key) }
  expect tally(tab) == "1 so far · par 4"
  tab.press("r")
  expect tally(tab) == "0 so far · par 4" and tab.is_disabled("Undo")
}

test "the keys don't drive while the help is open" {
  tab = open_tab("/")
  tab.click("How to play")
  tab.press("right")
  tab.click("Let's drive")
  expect tally(tab) == "0 so far · par 4"
  tab.press("right")
  expect tally(tab) == "1 so far · par 4"
}

test "no key drives in the workshop, and the town behind it is left as it was" {
  tab = open_tab("/#town-1")
  drive(tab, "R")
  open_workshop(tab)
  for key in ["right", "up", "h", "backspace", "down", "r"] {
    tab.press_in("Street", key)
    tab.press_in(cell("B2"), key)
  }

  tab.click("Back to Little Echo")
  expect tally(tab) == "1 so far · par 4" and tab.count(css(".hinted, .put-back")) == 0
}
