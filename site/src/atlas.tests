import test_tabs { css, open_tab }
import ./playing { drive }

with test_tabs

test "a postcard's name says whether its town has been won" {
  tab = open_tab("/#town-1")
  drive(tab, "RRLSLL")
  tab.click("Towns")
  expect tab.name_of(css("li:nth-child(1) .postcard"))
    == "1. Little Echo, 2 cars, par 4, 2 of 3 stars"
  expect tab.name_of(css("li:nth-child(2) .postcard"))
    == "2. Soggy Bottom, 2 cars, par 5, 0 of 3 stars"
}
