// A win that came in a link earns no stars, until the player steers to one of their own.
import test_tabs { BrowserTab, css, open_blank_tab, open_tab, wait }
import ../helpers/drags { drag }
import ../helpers/game_steps { best, drive, offer, tally }
import ../helpers/handwritten { route_link }
import ../helpers/phones { open_on_phone }

with test_tabs

const no_stars = "A shared win earns no stars."

// What the satnav says of a win, once the cars have parked. Stars are given by their name.
fn finish(tab: BrowserTab) -> List<Text> {
  wait(6s)
  stars = css(".satnav .stars")
  lines = tab.texts(css(".finish p"))
  if tab.is_visible(stars) { [tab.name_of(stars)] + lines } else { lines }
}

test "a shared win earns no stars, however it's watched, until the player drives it home" {
  set_time_limit(2m)
  tab = open_tab(route_link("town-1", "RRLL"))
  tab.set_frame_rate(2)
  tab.click("Replay")
  wait(6s)
  expect tab.is_visible("None shorter!") and best(tab) == "Best: 0 of 3 stars"
  tab.click(each("Undo", "Restart"))
  if each(false, true) { tab.reload() }
  tab.click(css(".put-back"))
  tab.reload()
  tab.click("Replay")
  wait(6s)
  expect tab.is_visible("None shorter!") and best(tab) == "Best: 0 of 3 stars"
  expect tab.stored(:local, "scores") is none
  tab.click("Undo")
  drive(tab, "L")
  expect best(tab) == "Best: 3 of 3 stars"
  expect tab.stored(:local, "route/town-1") == "right right left left\n"
}

test "the player's own ending to a shared win earns its own stars, by a drag too" {
  tab = open_tab(route_link("town-1", "RRLL"))
  tab.click("Undo")
  drive(tab, "SL")
  drag(tab, "A2 B2")
  tab.reload()
  expect tab.stored(:local, "scores") == `{"best":{"town-1":2}}`
}

test "a shared win neither adds to the player's stars nor keeps them from coming back" {
  tab = open_blank_tab()
  tab.store(:local, "route/town-1", "right right left straight left left\n")
  tab.store(:local, "route/town-2", "right right right right left\n")
  tab.visit(route_link("town-1", "RRLL"))
  expect best(tab) == "Best: 2 of 3 stars"
  tab.visit("/#town-2")
  expect tab.stored(:local, "scores") == `{"best":{"town-1":2,"town-2":3}}`
}

test "the satnav says that a shared win earns no stars, and shows them for the player's own" {
  set_time_limit(2m)
  tab = open_tab("/#route-town-1-RRLL.850")
  tab.set_frame_rate(2)
  expect finish(tab) == [no_stars, "None shorter!"]
  tab.click("Replay")
  expect finish(tab) == [no_stars, "None shorter!"]
  tab.click("Undo")
  tab.click("Put back 1 direction")
  expect finish(tab) == [no_stars, "None shorter!"]
  tab.reload()
  expect finish(tab) == [no_stars, "None shorter!"]
  tab.click("Undo")
  drive(tab, "L")
  expect finish(tab) == ["3 of 3 stars", "None shorter!"] and best(tab) == "Best: 3 of 3 stars"
  tab.visit("/#route-town-1-RRLSLL.41")
  expect finish(tab) == [no_stars, "It can be done in 4."] and best(tab) == "Best: 3 of 3 stars"
}

test "a shared win that's brought back as the player's route still earns no stars" {
  set_time_limit(2m)
  tab = open_tab("/#route-town-1-RRLL.850")
  tab.set_frame_rate(2)
  tab.click("Undo")
  tab.click("Put back 1 direction")
  tab.visit("/#route-town-1-RL.387")
  tab.click("Undo")
  tab.click(offer)
  for _ in 0..2 {
    expect finish(tab) == [no_stars, "None shorter!"]
    expect tally(tab) == "4 so far · par 4" and best(tab) == "Best: 0 of 3 stars"
    tab.reload()
  }
}

test "the words about a shared win fit a phone, clear of the satnav's buttons" {
  tab = open_on_phone(route_link("town-1", each("RRLL", "RRLSLL")))
  expect finish(tab)[0] == no_stars and not tab.overflows_horizontally(css("html"))
  room = tab.bounding_box(css(".finish"))
  for line in tab.bounding_boxes(css(".finish p")) {
    expect room.y <= line.y and line.y + line.height <= room.y + room.height
    expect tab.bounding_boxes(css(".satnav button")).all(button => not button.overlaps(line))
  }
}
