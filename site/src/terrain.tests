// The towns are drawn in tour.stet. Their junctions are 100 apart, and the top left is at 72 72.
import test_tabs { css, open_tab }
import ./tour

test "the water covers every spot in the lake, and reaches no spot on land" {
  town = tour.levels[each(0..tour.levels.size)].puzzle.town
  for spot in town.spots() {
    expect lake_shape(town).contains("M{center(spot).svg()}") == town.lake.has(spot)
    expect lake_shape(town).contains("L{center(spot).svg()}") == town.lake.has(spot)
  }
}

test "the lake and each junction are drawn where the town has them" with test_tabs {
  tab = open_tab("/")
  expect tab.attribute(css(".water"), "d") == lake_shape(tour.levels[0].puzzle.town)
  for (x, y) in [(0, 0), (1, 0), (2, 0), (3, 0), (0, 1), (2, 1), (3, 1), (0, 2), (1, 2)] {
    place = "translate({72 + 100 * x}.0 {72 + 100 * y}.0)"
    expect tab.count(css("[transform='{place}'] > .junction")) == 1
  }

  expect tab.count(css("[transform='translate(372.0 72.0)'] > .turning-circle")) == 1
}

test "a slipway runs from its junction into the water, whichever way that is" with test_tabs {
  (slug, place, angle) = each(
    ("town-7", "272.0 372.0", 0),
    ("town-1", "172.0 272.0", 90),
    ("town-1", "272.0 172.0", 180),
  )

  tab = open_tab("/#{slug}")
  expect tab.count(css(".slipway[transform='translate({place}) rotate({angle})']")) == 1
}

test "each street and slipway is drawn where the town has one" with test_tabs {
  tab = open_tab("/#town-2")
  roads = (tab.attribute(css(".road"), "d") else "").replace(".0", "").split('M').list()
  expect roads[1..] == [
    "72 72L172 72",
    "272 72L372 72",
    "172 72L172 172",
    "272 72L272 172",
    "372 72L372 172",
    "172 172L272 172",
    "272 172L372 172",
    "172 172L172 272",
    "272 172L272 272",
    "372 172L372 272",
  ]
  for y in ["172.0", "272.0"] {
    expect tab.count(css(".slipway[transform='translate(172.0 {y}) rotate(270)']")) == 1
  }

  expect tab.count(css(".slipway")) == 2 and tab.count(css(".turning-circle")) == 2
}
