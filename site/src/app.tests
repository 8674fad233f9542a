// The first town is drawn in tour.stet. Its junctions are 100 apart, and the top left is at 72 72.
import test_tabs { css, open_tab, wait }
import ./helpers/game_steps { display, drive, place_of, tally }

with test_tabs

test "the map has the town's junctions and slipways, and each car at its stop line" {
  tab = open_tab("/")
  expect tab.count(css(".junction")) == 9 and tab.count(css(".slipway")) == 2
  expect tab.attribute(css(".picnic"), "transform") == "translate(172.0 172.0)"
  expect place_of(tab, "you") == "372.0 147.0 at 180.0"
  expect place_of(tab, "bo") == "297.0 172.0 at 270.0"
}

test "one direction moves both cars, each by its own right" {
  tab = open_tab("/")
  drive(tab, "R")
  wait(1s)
  expect place_of(tab, "you") == "297.0 172.0 at 270.0"
  expect place_of(tab, "bo") == "272.0 97.0 at 0.0"
  expect display(tab) == ["Turn right.", "Every car on the road obeys."]
}

test "a car that can't take a turn waits, and the list shows that" {
  tab = open_tab("/")
  drive(tab, "RR")
  wait(1s)

  // You've caught up with him, so the two cars are drawn side by side.
  expect place_of(tab, "you") == "261.7 97.0 at 0.0"
  expect place_of(tab, "bo") == "282.3 97.0 at 0.0"
  expect display(tab) == ["Turn right.", "Bo can't, and waits."]
  expect tab.count(css(".puzzled")) == 1 and tab.count(css("[data-driver=bo] .puzzled")) == 1
  expect tally(tab) == "2 so far · par 4"
  expect tab.attribute(css("li:last-child i:first-child"), "class") == "drove"
  expect tab.attribute(css("li:last-child i:last-child"), "class") == "waited"
}

test "the cars are seen to drive there, and to reverse at an undo" {
  tab = open_tab("/")
  drive(tab, "R")
  wait(200ms)
  expect not ["372.0 147.0 at 180.0", "297.0 172.0 at 270.0"].has(place_of(tab, "you"))
  wait(1s)
  expect tab.attribute(css(".trail.lead"), "points") == "372.0 147.0 372.0 172.0 297.0 172.0"
  tab.click("Undo")
  wait(1s)
  expect place_of(tab, "you") == "372.0 147.0 at 180.0"
  expect tab.attribute(css(".trail.lead"), "points") == "372.0 147.0"
}

test "the short way in the second town floats Bo, as its advice says" {
  tab = open_tab("/#town-2")
  drive(tab, "L")
  wait(1s)
  expect tab.count(css(".life-ring.stripes")) == 1
  expect tab.count(css("[data-driver=bo].afloat")) == 1
    and place_of(tab, "bo") == "76.0 172.0 at 270.0"
}

test "nothing that's pressed at random breaks the page" {
  set_time_limit(3m)
  tab = open_tab(each("/", "/#town-9"))
  tab.set_frame_rate(10)
  tab.run_random_steps(60)
}

test "each car parks in its own bay, at the end of a trail in its own color" {
  tab = open_tab("/")
  drive(tab, "RRLL")
  wait(2s)

  // The bays are 39 from the picnic at 172 172, to its southwest and its northeast.
  expect place_of(tab, "you") == "144.4 199.6 at 405.0"
  expect place_of(tab, "bo") == "199.6 144.4 at 585.0"
  expect tab.attribute(css(".trail.lead"), "stroke") == "#e5383f"
  expect tab.attribute(css(".trail[stroke='#2f7df0']"), "points")
    == "303.0 178.0 278.0 178.0 278.0 78.0 178.0 78.0 178.0 153.0"
}
