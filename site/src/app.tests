// The first town is drawn in tour.stet. Its junctions are 100 apart, and the top left is at 72 72.
import test_tabs { css, open_tab, wait }
import ./helpers/game_steps { display, drive, place_of, postcard, tally }

with test_tabs

test "the map has the town's junctions and slipways, and each car at its stop line" {
  tab = open_tab("/")
  expect tab.count(css(".junction")) == 9 and tab.count(css(".slipway")) == 2
  expect tab.attribute(css(".picnic"), "transform") == "translate(172.0 172.0)"
  expect place_of(tab, "you") == "372.0 147.0 at 180.0"
  expect place_of(tab, "bo") == "297.0 172.0 at 270.0"
}

test "one direction moves both cars, each by its own right" {
  tab = open_tab("/")
  drive(tab, "R")
  wait(1s)
  expect place_of(tab, "you") == "297.0 172.0 at 270.0"
  expect place_of(tab, "bo") == "272.0 97.0 at 0.0"
  expect display(tab) == ["Turn right.", "Every car on the road obeys."]
}

test "a car that can't take a turn waits, and the list shows that" {
  tab = open_tab("/")
  drive(tab, "RR")
  wait(1s)

  // You've caught up with him, so the two cars are drawn side by side.
  expect place_of(tab, "you") == "261.7 97.0 at 0.0"
  expect place_of(tab, "bo") == "282.3 97.0 at 0.0"
  expect display(tab) == ["Turn right.", "Bo can't, and waits."]
  expect tab.count(css(".puzzled")) == 1 and tab.count(css("[data-driver=bo] .puzzled")) == 1
  expect tally(tab) == "2 so far · par 4"
  expect tab.attribute(css("li:last-child i:first-child"), "class") == "drove"
  expect tab.attribute(css("li:last-child i:last-child"), "class") == "waited"
}

test "the cars are seen to drive there, and to reverse at an undo" {
  tab = open_tab("/")
  drive(tab, "R")
  wait(200ms)
  expect not ["372.0 147.0 at 180.0", "297.0 172.0 at 270.0"].has(place_of(tab, "you"))
  wait(1s)
  expect tab.attribute(css(".trail.lead"), "points") == "372.0 147.0 372.0 172.0 297.0 172.0"
  tab.click("Undo")
  wait(1s)
  expect place_of(tab, "you") == "372.0 147.0 at 180.0"
  expect tab.attribute(css(".trail.lead"), "points") == "372.0 147.0"
}

test "only the turns that your car has are offered" {
  tab = open_tab("/")
  drive(tab, "RR")
  expect ["Left", "Straight on", "Right"].map(it => tab.is_disabled(it)) == [false, true, true]
  tab.press("right")
  expect tally(tab) == "2 so far · par 4"
}

test "a splash stops the trip until it's undone" {
  tab = open_tab("/")
  drive(tab, "RL")
  expect display(tab) == ["Splash!", "You have arrived at the lake. Undo, and try another way."]
  expect tab.count(css(".display.splashed")) == 1
  expect ["Left", "Straight on", "Right"].all(it => tab.is_disabled(it))
  tab.click("Undo")
  drive(tab, "RLL")
  expect display(tab)[0] == "Everyone has arrived."
}

test "the keys steer, undo and restart" {
  tab = open_tab("/")
  for key in ["down", "right", "right", "left", "down", "backspace"] { tab.press(key) }
  expect tally(tab) == "1 so far · par 4"
  tab.press("r")
  expect tally(tab) == "0 so far · par 4" and tab.is_disabled("Undo")
}

test "choosing a direction in the list goes back to just after it" {
  tab = open_tab("/")
  drive(tab, "RRL")
  tab.click("2. Turn right. Bo can't, and waits.")
  expect tally(tab) == "2 so far · par 4"
}

test "a hint lights the button and the junction to try, until the next move" {
  tab = open_tab("/")
  drive(tab, "RR")
  tab.click("Hint")
  expect display(tab) == ["Try going left.", "Everyone can be parked in 2 more directions."]
  expect tab.texts(css("button.hinted")) == ["Left"]
  expect tab.attribute(css(".signpost.hinted"), "data-turn") == "left"
  drive(tab, "L")
  expect tab.count(css(".hinted")) == 0 and display(tab)[0] == "Turn left."
}

test "in the lake, a hint says to undo, and it doesn't follow you to another town" {
  tab = open_tab("/")
  drive(tab, "RL")
  tab.press("h")
  expect display(tab) == ["Recalculating…", "Undo 1 direction, and ask me again."]
  tab.click("Towns")
  tab.click(postcard("Soggy Bottom"))
  expect display(tab)[0] == "Where to?"
  tab.press("h")
  expect display(tab) == ["Try going right.", "Everyone can be parked in 5 more directions."]
}

test "after a restart, a hint doesn't lead back along the old detour" {
  tab = open_tab("/")
  drive(tab, "RRLS")
  for key in ["h", "r", "h"] { tab.press(key) }
  expect display(tab)[1] == "Everyone can be parked in 4 more directions."
}

test "the roster gives each driver's own choices, and warns of the lake" {
  tab = open_tab("/")
  expect tab.texts(css(".prospects > *")) == ["Can go right.", "Can go right.", "Lake on the left!"]
  drive(tab, "RRL")
  expect tab.texts(css(".prospects > *"))
    == ["Can go left or straight.", "Can go left or straight."]
  tab.click("Restart")
  drive(tab, "RL")
  expect tab.texts(css(".prospects > *")) == ["Afloat.", "Can go left or straight."]
}

test "the keys don't drive while the help is open" {
  tab = open_tab("/")
  tab.click("How to play")
  tab.press("right")
  tab.click("Let's drive")
  expect tally(tab) == "0 so far · par 4"
  tab.press("right")
  expect tally(tab) == "1 so far · par 4"
}

test "each street and slipway is drawn where the town has one" {
  tab = open_tab("/#town-2")
  roads = (tab.attribute(css(".road"), "d") else "").replace(".0", "").split('M').list()
  expect roads[1..] == [
    "72 72L172 72",
    "272 72L372 72",
    "172 72L172 172",
    "272 72L272 172",
    "372 72L372 172",
    "172 172L272 172",
    "272 172L372 172",
    "172 172L172 272",
    "272 172L272 272",
    "372 172L372 272",
  ]
  for y in ["172.0", "272.0"] {
    expect tab.count(css(".slipway[transform='translate(172.0 {y}) rotate(270)']")) == 1
  }

  expect tab.count(css(".slipway")) == 2 and tab.count(css(".turning-circle")) == 2
}

test "the short way in the second town floats Bo, as its advice says" {
  tab = open_tab("/#town-2")
  drive(tab, "L")
  wait(1s)
  expect tab.count(css(".life-ring.stripes")) == 1
  expect tab.count(css("[data-driver=bo].afloat")) == 1
    and place_of(tab, "bo") == "76.0 172.0 at 270.0"
}

test "saved scores that make no sense don't stop the game" {
  tab = open_tab("/")
  tab.store(:local, "scores", each("nonsense", `{"best": {"town-1": 99}}`))
  tab.visit("/")
  drive(tab, "RRLL")
  wait(2s)
  expect tab.is_visible("None shorter!")
}

test "nothing that's pressed at random breaks the page" {
  set_time_limit(3m)
  tab = open_tab(each("/", "/#town-9"))
  tab.set_frame_rate(10)
  tab.run_random_steps(60)
}

test "each car parks in its own bay, at the end of a trail in its own color" {
  tab = open_tab("/")
  drive(tab, "RRLL")
  wait(2s)

  // The bays are 39 from the picnic at 172 172, to its southwest and its northeast.
  expect place_of(tab, "you") == "144.4 199.6 at 405.0"
  expect place_of(tab, "bo") == "199.6 144.4 at 585.0"
  expect tab.attribute(css(".trail.lead"), "stroke") == "#e5383f"
  expect tab.attribute(css(".trail[stroke='#2f7df0']"), "points")
    == "303.0 178.0 278.0 178.0 278.0 78.0 178.0 78.0 178.0 153.0"
}

test "the arrows in the list point the way that each direction went" {
  tab = open_tab("/")
  drive(tab, "RRLS")

  // Each icon's shaft ends with a stroke across to the right, across to the left, or upward.
  for (position, ending) in [(1, "h12"), (3, "H4"), (4, "V5")] {
    drawing = tab.attribute(css("ol li:nth-child({position}) path"), "d") else ""
    expect drawing.contains(ending)
  }
}

test "the directions that a tap in the list takes off can be put back" {
  tab = open_tab("/")
  drive(tab, "RRLS")
  tab.tap("1. Turn right. Every car on the road obeys.")
  expect tally(tab) == "1 so far · par 4"
  tab.click("Put back 3 directions")
  expect tally(tab) == "4 so far · par 4"
}

test "directions can be put back in their own town, until the player goes a different way" {
  tab = open_tab("/")
  drive(tab, "RRLS")
  tab.press("r")
  drive(tab, "RRL")
  tab.visit("/#town-2")
  expect tab.count(css(".put-back")) == 0
  tab.back()
  expect tab.texts(css(".put-back")) == ["Put back 1 direction"]
  drive(tab, "L")
  expect tab.count(css(".put-back")) == 0
}
