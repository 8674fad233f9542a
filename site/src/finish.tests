import test_tabs { css, open_tab, wait }
import ./helpers/game_steps { drive, prize, tally }
import ./tour

with test_tabs

test "longer routes win fewer stars" {
  // Par is 4, so 6 is the most that wins two stars.
  (route, stars, remark) = each(
    ("RRLL", "3 of 3 stars", "None shorter!"),
    ("RRLSLL", "2 of 3 stars", "It can be done in 4."),
    ("RRLSLSLL", "1 of 3 stars", "It can be done in 4."),
  )

  tab = open_tab("/")
  drive(tab, route)
  expect prize(tab) == stars and tab.is_visible(remark)
  expect "{tab.count(css(".prize .won"))} of 3 stars" == stars
}

test "parking too soon wins nothing" {
  tab = open_tab("/#town-3")
  drive(tab, "S")
  wait(2s)
  expect tab.is_visible("You parked too soon.") and not tab.is_visible("Next town")
  expect tab.stored(:local, "scores") is none
}

test "the whole tour can be played at par, and leads on to a new city" {
  set_time_limit(5m)
  tab = open_tab("/")
  tab.set_frame_rate(5)
  for level in tour.levels {
    expect tab.is_visible(level.name) and tally(tab).starts_with("0 so far")
    for turn in level.puzzle.solution { tab.click(turn.label) }
    expect prize(tab) == "3 of 3 stars"
    tab.press("enter")
  }

  expect tab.is_visible("A new city")
}
