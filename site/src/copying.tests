// What the player is told when the browser refuses to copy a link.
import test_tabs { css, open_tab }
import ./helpers/game_steps { address_in, drive, route_copied, tally }
import ./helpers/handwritten { route_link }
import ./helpers/phones { open_on_phone, phone_height }
import ./helpers/workshop_steps { edit_a_copy, verdict }

with test_tabs

data Refusing {}

Refusing is Copier {
  fn write(self, _text: Str) -> Copier.write { :refused }
}

test "a link that can't be copied is shown" with Copier = Refusing {} {
  tab = open_on_phone("/#town-1")
  drive(tab, "RR")
  tab.click("Share route")
  expect address_in(tab.value(css("textarea"))) == route_link("town-1", "RR")
  expect tab.is_focused(css("textarea")) and not tab.is_visible(route_copied)
  expect not tab.overflows_horizontally(css("dialog"))

  // The keys that move the caret don't drive.
  for key in ["left", "backspace", "escape"] { tab.press(key) }
  expect tally(tab) == "2 so far · par 4" and tab.is_focused("Share route")
}

test "Copy link doesn't point to an address bar that holds a route" with Copier = Refusing {} {
  advice = "That couldn't be copied. The link is in the address bar."
  tab = open_tab(route_link("town-1", "RR"))
  tab.click("Copy link")
  expect address_in(tab.value(css("textarea"))) == "/#town-1" and not tab.is_visible(advice)
  tab.click("Done")
  drive(tab, "L")
  tab.click("Copy link")
  expect tab.is_visible(advice) and tab.count(css("dialog")) == 0
}

test "a long link that can't be copied is all there, and fits a phone" with Copier = Refusing {} {
  set_time_limit(2m)
  link = route_link("town-2", "R".repeat(1000))
  tab = open_on_phone(link)
  tab.click("Share route")
  expect address_in(tab.value(css("textarea"))) == link
  done = tab.bounding_box("Done")
  expect done.y + done.height <= phone_height and not tab.overflows_horizontally(css("dialog"))
}

test "a draft's link that can't be copied is to be had by playing it" with Copier = Refusing {} {
  tab = open_tab(each("/#town-1", "/#route-town-1-RR.393"))
  edit_a_copy(tab)
  expect verdict(tab) == "Ready: par 4."
  tab.click("Copy link")
  expect tab.is_visible("That couldn't be copied. Press Play, and use the address bar.")
  expect tab.count(css("dialog")) == 0
}
