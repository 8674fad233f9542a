// Most of these are in Great Tangle, which has all five drivers and is drawn in tour.stet.
import test_tabs { BrowserTab, css, open_tab }
import ./helpers/game_steps { display, drive }

with test_tabs

fn lines(tab: BrowserTab) -> List<Text> {
  List.filled_by(tab.count(css("[aria-label=Drivers] li")), index => {
    tab.texts(css("[aria-label=Drivers] li:nth-child({index + 1}) :is(b, .prospects > *)"))
      .join(" ")
  })
}

test "each of five drivers has their own choices and warnings" {
  tab = open_tab("/#town-11")
  expect lines(tab) == [
    "You Can go right.",
    "Bo Can go left. Lake ahead!",
    "Goldie Can go left.",
    "Violet Can go right. Lake ahead!",
    "Minty Can go straight or right.",
  ]
  drive(tab, "RRLRSLLSL")
  expect lines(tab) == [
    "You Can go left, straight or right.",
    "Bo Can go straight.",
    "Goldie Can go right.",
    "Violet Can go right.",
    "Minty At the picnic.",
  ]
  expect tab.texts(css("li.parked b")) == ["Minty"]
}

test "a driver has the same color and mark in the roster as in the list" {
  tab = open_tab("/#town-11")
  drive(tab, "R")
  expect tab.texts(css(".mark")) == ["★", "B", "G", "V", "M"]
  for index, color in [
    "229, 56, 63", "47, 125, 240", "255, 196, 37", "162, 89, 230", "55, 220, 180",
  ] {
    for part in ["li:nth-child({index + 1}) .mark", "i:nth-child({index + 1})"] {
      expect (tab.attribute(css(part), "style") else "").contains("color: rgb({color})")
    }
  }
}

test "the satnav and its list say what each of five drivers did" {
  tab = open_tab("/#town-11")
  drive(tab, "RRLRSLLSL")
  expect display(tab) == ["Turn left.", "Bo, Goldie and Violet can't, and wait. Minty parks."]
  for (position, lights) in [
    (3, ["drove", "drove", "drove", "waited", "drove"]),
    (7, ["drove", "drove", "waited", "drove", "waited"]),
    (9, ["drove", "waited", "waited", "waited", "parked"]),
  ] {
    for index, light in lights {
      bulb = css("ol li:nth-child({position}) i:nth-child({index + 1})")
      expect tab.attribute(bulb, "class") == light
    }
  }
}

test "the roster gives each driver's own choices, and warns of the lake" {
  tab = open_tab("/")
  expect tab.texts(css(".prospects > *")) == ["Can go right.", "Can go right.", "Lake on the left!"]
  drive(tab, "RRL")
  expect tab.texts(css(".prospects > *"))
    == ["Can go left or straight.", "Can go left or straight."]
  tab.click("Restart")
  drive(tab, "RL")
  expect tab.texts(css(".prospects > *")) == ["Afloat.", "Can go left or straight."]
}
