import test_tabs { css, open_blank_tab, open_tab }
import ./tour
import ./playing { drive }

with test_tabs

test "a postcard's name says whether its town has been won" {
  tab = open_tab("/#town-1")
  drive(tab, "RRLSLL")
  tab.click("Towns")
  expect tab.name_of(css("li:nth-child(1) .postcard"))
    == "1. Little Echo, 2 cars, par 4, 2 of 3 stars"
  expect tab.name_of(css("li:nth-child(2) .postcard"))
    == "2. Soggy Bottom, 2 cars, par 5, 0 of 3 stars"
}

test "every postcard's name has all the words and stars that it shows" {
  entries = List.filled_by(tour.levels.size, index => "\"town-{index + 1}\":{index % 4}")
  tab = open_blank_tab()
  tab.store(:local, "scores", "\{\"best\":\{{entries.join(",")}}}")
  tab.visit("/")
  tab.click("Towns")
  for index in 0..tour.levels.size {
    card = "li:nth-child({index + 1}) .postcard"
    lines = tab.texts(css("{card} > :not(svg, .stars)"))
    stars = tab.count(css("{card} .won"))
    expect stars == index % 4
    expect tab.name_of(css(card)) == "{lines.join(", ").replace(" · ", ", ")}, {stars} of 3 stars"
  }
}
