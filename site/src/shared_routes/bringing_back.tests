// A move on a shared route saves over the player's own, which can then be brought back.
import test_tabs { BrowserTab, css, open_tab, wait }
import ../draft
import ../helpers/game_steps { best, drive, offer, postcard, tally }
import ../helpers/handwritten { route_link }
import ../helpers/layouts { little_echo }
import ../helpers/phones { fits_across_phone, open_on_phone, phone_height, phone_size }
import ../helpers/workshop_steps { open_workshop }
import ../places

with test_tabs

test "a win comes back after Restart on a shared route, further moves and the workshop" {
  tab = open_tab("/#town-1")
  tab.set_frame_rate(5)
  drive(tab, "RRLL")
  tab.visit("/#route-town-1-RL.387")
  expect not tab.is_visible(offer)
  tab.click("Restart")
  expect tally(tab) == "0 so far · par 4" and tab.is_visible(offer)
  drive(tab, "R")
  open_workshop(tab)
  tab.click("Back to Little Echo")
  tab.click(offer)
  for _ in 0..2 {
    wait(2s)
    expect tally(tab) == "4 so far · par 4" and tab.count(css(".car.parked")) == 2
    expect tab.name_of(css(".satnav .stars")) == "3 of 3 stars" and not tab.is_visible(offer)
    tab.reload()
  }
}

test "a route comes back with what was waiting to be put back, and without the shared win's stars" {
  link = "/#route-town-1-RRLL.850"
  tab = open_tab("/#town-1")
  drive(tab, "RRL")
  tab.click("Undo")
  tab.visit(link)
  tab.click("Undo")
  tab.click(offer)
  expect tally(tab) == "2 so far · par 4" and tab.is_visible("Put back 1 direction")
  expect best(tab) == "Best: 0 of 3 stars"
  tab.visit(link)
  tab.click("Undo")
  expect tab.is_visible(offer)
  tab.visit("/#town-2")
  expect not tab.is_visible(offer)

  newcomer = open_tab(link, browser: "newcomer")
  newcomer.click("Undo")
  expect not newcomer.is_visible(offer)
}

// Has all of RRL waiting to be put back, and then makes a move on a shared win.
fn overwrite(tab: BrowserTab) {
  drive(tab, "RRL")
  tab.click("Restart")
  tab.visit(route_link("town-1", "RRLL"))
  tab.click("Undo")
}

test "the offer is disabled during a replay, and outlasts it" {
  tab = open_tab("/#town-1")
  overwrite(tab)
  tab.set_frame_rate(2)
  tab.click("Put back 1 direction")
  tab.click("Replay")
  for _ in 0..4 {
    expect tab.is_disabled(offer)
    wait(1150ms)
  }

  tab.click(offer)
  expect tally(tab) == "0 so far · par 4" and tab.is_visible("Put back 3 directions")
}

test "the offer outlasts a bad link, and the postcard of the town that's open" {
  tab = open_tab("/#town-1")
  overwrite(tab)
  tab.visit("/#nowhere")
  tab.click("Towns")
  tab.click(postcard("Little Echo"))
  expect tab.is_visible(offer)
}

test "a home-made town under another name is the same town, and keeps the offer" {
  set_time_limit(2m)
  (mine, theirs) = (home_made("Duck Pond"), home_made("Goose Green"))
  tab = open_tab("/#{mine}")
  drive(tab, "RRL")
  tab.visit(route_link(theirs, "RL"))
  tab.click("Undo")
  tab.visit("/#{mine}")
  tab.click(offer)
  expect tally(tab) == "3 so far · par 4"
}

fn home_made(name: draft.Name) -> Text {
  places.Place.home_made(draft.Draft { name, layout: little_echo() }).slug()
}

test "the route that comes back is the one that was saved over, even if another tab drove it" {
  (visitor, player) = (open_tab("/#town-1"), open_tab("/#town-1"))
  drive(visitor, "R")
  visitor.visit(route_link("town-1", "RL"))
  drive(player, "RRLS")
  visitor.click("Restart")
  visitor.click(offer)
  player.reload()
  expect tally(visitor) == "4 so far · par 4" and tally(player) == "4 so far · par 4"
}

test "a route that the browser refused to keep comes back, and not the older one that it has" {
  tab = open_tab("/#town-1")
  drive(tab, "R")
  tab.set_storage_full(true)
  drive(tab, "RL")
  for letters in ["RL", "RR"] { tab.visit(route_link("town-1", letters)) }
  tab.click("Undo")
  tab.click(offer)
  expect tally(tab) == "3 so far · par 4"
}

test "the offer fits a phone, clear of the satnav's buttons, and works by touch and by Tab" {
  tab = open_on_phone("/#town-1", has_touch_screen: true)
  overwrite(tab)
  box = tab.bounding_box(offer)
  expect box.height >= 40.0 and fits_across_phone(tab, offer)
  expect tab.bounding_boxes(css(".satnav button")).count(it => it.overlaps(box)) == 1
  expect box.y + box.height - tab.bounding_box(css("h1")).y <= phone_height
  expect not tab.overflows_horizontally(css("html")) and not tab.overflows_horizontally(offer)
  if each(false, true) {
    tab.tap(offer)
  } else {
    tab.press_in("Hint", "tab")
    expect tab.is_focused(offer)
    tab.press("enter")
  }

  // The keys go on driving, though the button that had the focus has gone.
  tab.press("right")
  expect tally(tab) == "1 so far · par 4" and tab.is_visible("Put back 2 directions")
}

test "the offer doesn't shift the map as it appears, since that can be during a drag" {
  set_time_limit(2m)
  (width, height) = each(phone_size, (1280, 800), (900, 500))
  tab = open_tab("/#city-77")
  tab.resize(width, height)
  drive(tab, "R")
  tab.visit("/#route-city-77-RSRSL.419")
  before = tab.bounding_box(css(".map"))
  tab.press("down")
  expect tab.is_visible(offer) and tab.bounding_box(css(".map")) == before
}

test "a route that the browser refused to keep outlasts the workshop, but not leaving its town" {
  tab = open_tab("/#town-1")
  drive(tab, "R")
  tab.set_storage_full(true)
  drive(tab, "RL")
  open_workshop(tab)
  tab.click("Back to Little Echo")
  expect tally(tab) == "3 so far · par 4"
  tab.visit("/#town-2")
  tab.visit("/#route-town-1-RL.387")
  tab.click("Undo")
  tab.click(offer)

  // Undo left one direction too, but with another to put back.
  expect tally(tab) == "1 so far · par 4" and tab.count(css(".put-back")) == 0
}
