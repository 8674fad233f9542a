import test_tabs { css, open_tab }
import ./helpers/game_steps { display, drive, tally }

with test_tabs

test "only the turns that your car has are offered" {
  tab = open_tab("/")
  drive(tab, "RR")
  expect ["Left", "Straight on", "Right"].map(it => tab.is_disabled(it)) == [false, true, true]
  tab.press("right")
  expect tally(tab) == "2 so far · par 4"
}

test "a splash stops the trip until it's undone" {
  tab = open_tab("/")
  drive(tab, "RL")
  expect display(tab) == ["Splash!", "You have arrived at the lake. Undo, and try another way."]
  expect tab.count(css(".display.splashed")) == 1
  expect ["Left", "Straight on", "Right"].all(it => tab.is_disabled(it))
  tab.click("Undo")
  drive(tab, "RLL")
  expect display(tab)[0] == "Everyone has arrived."
}

test "choosing a direction in the list goes back to just after it" {
  tab = open_tab("/")
  drive(tab, "RRL")
  tab.click("2. Turn right. Bo can't, and waits.")
  expect tally(tab) == "2 so far · par 4"
}

test "the arrows in the list point the way that each direction went" {
  tab = open_tab("/")
  drive(tab, "RRLS")

  // Each icon's shaft ends with a stroke across to the right, across to the left, or upward.
  for (position, ending) in [(1, "h12"), (3, "H4"), (4, "V5")] {
    drawing = tab.attribute(css("ol li:nth-child({position}) path"), "d") else ""
    expect drawing.contains(ending)
  }
}

test "the directions that a tap in the list takes off can be put back" {
  tab = open_tab("/")
  drive(tab, "RRLS")
  tab.tap("1. Turn right. Every car on the road obeys.")
  expect tally(tab) == "1 so far · par 4"
  tab.click("Put back 3 directions")
  expect tally(tab) == "4 so far · par 4"
}

test "directions can be put back in their own town, until the player goes a different way" {
  tab = open_tab("/")
  drive(tab, "RRLS")
  tab.press("r")
  drive(tab, "RRL")
  tab.visit("/#town-2")
  expect tab.count(css(".put-back")) == 0
  tab.back()
  expect tab.texts(css(".put-back")) == ["Put back 1 direction"]
  drive(tab, "L")
  expect tab.count(css(".put-back")) == 0
}
