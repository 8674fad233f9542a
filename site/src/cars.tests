// These are in Great Tangle, which has all five cars and is drawn in tour.stet. Its junctions are
// 100 apart, the top left is at 72 72, and a car waits 25 short of its junction.
import test_tabs { BrowserTab, css, open_tab, wait }
import ./helpers/game_steps { drive, place_of }

with test_tabs

const names = ["you", "bo", "goldie", "violet", "minty"]
const colors = ["#e5383f", "#2f7df0", "#ffc425", "#a259e6", "#37dcb4"]

fn tangle_after(letters: Str) -> BrowserTab {
  tab = open_tab("/#town-11")
  tab.set_frame_rate(5)
  drive(tab, letters)
  wait(2s)
  tab
}

fn places(tab: BrowserTab) -> List<Text> { names.map(name => place_of(tab, name)) }

// The drivers whose cars match a selector.
fn those(tab: BrowserTab, selector: Str) -> List<Str> {
  names.filter(name => tab.count(css("[data-driver={name}]{selector}")) == 1)
}

test "each of five cars starts on its own street, with its own color and mark" {
  tab = tangle_after("")
  expect places(tab) == [
    "647.0 172.0 at 90.0",
    "72.0 147.0 at 180.0",
    "347.0 172.0 at 90.0",
    "397.0 472.0 at 270.0",
    "597.0 472.0 at 270.0",
  ]
  for index, name in names {
    expect tab.attribute(css("[data-driver={name}] .paint"), "fill") == colors[index]
    expect tab.texts(css("[data-driver={name}] > text")) == [["★", "B", "G", "V", "M"][index]]
  }
}

test "each of five cars drives, waits or parks by itself" {
  tab = tangle_after("RRLRSLLSL")

  // Bo has been swung round in a dead end, and Minty is in the last bay.
  expect places(tab) == [
    "572.0 397.0 at 0.0",
    "272.0 68.0 at 180.0",
    "447.0 72.0 at 90.0",
    "572.0 297.0 at 0.0",
    "489.7 306.7 at 693.0",
  ]
  expect those(tab, " .puzzled") == ["bo", "goldie", "violet"]
  expect those(tab, ".parked") == ["minty"]
}

test "each of five cars leaves a trail of its own" {
  tab = tangle_after("RRL")

  // The trails are shifted by 0, 6, -6, 12 and -12, so that they all show.
  expect colors.map(color => tab.attribute(css(".trail[stroke='{color}']"), "points") else "") == [
    "647.0 172.0 672.0 172.0 672.0 272.0 572.0 272.0 572.0 347.0",
    "78.0 153.0 78.0 178.0 153.0 178.0",
    "341.0 166.0 366.0 166.0 366.0 91.0",
    "409.0 484.0 384.0 484.0 384.0 384.0 459.0 384.0",
    "585.0 460.0 560.0 460.0 560.0 360.0 660.0 360.0 660.0 285.0",
  ]
}

test "each of five cars ends in the bay of its own color" {
  tab = tangle_after("RRLRSLLSLSRLLRRSLRL")

  // The bays are 39 from the picnic at 472 272, and a fifth of a circle apart.
  bays = ["444.4 299.6", "437.3 254.3", "478.1 233.5", "510.5 265.9", "489.7 306.7"]
  for index, bay in bays {
    expect places(tab)[index].starts_with(bay)
    expect tab.count(css(".bay[fill='{colors[index]}'][transform^='translate({bay})']")) == 1
  }

  expect those(tab, ".parked") == names
}
