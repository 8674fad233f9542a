import test_tabs { css, open_tab }

with test_tabs

test "the map has the town's junctions and slipways, and each car at its stop line" {
  tab = open_tab("/")
  expect tab.count(css(".junction")) == 9 and tab.count(css(".slipway")) == 2
  expect tab.attribute(css(".picnic"), "transform") == "translate(172.0 172.0)"
  expect tab.attribute(css("[data-driver=you]"), "transform")
    == "translate(372.0 147.0) scale(1.00)"
  expect tab.attribute(css("[data-driver=you] .body"), "transform") == "rotate(180.0)"
  expect tab.attribute(css("[data-driver=bo]"), "transform") == "translate(297.0 172.0) scale(1.00)"
}
