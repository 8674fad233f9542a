// A route is shared from one browser, and opened in another.
import test_tabs { BrowserTab, css, open_blank_tab, open_tab, wait }
import ../drivers
import ../helpers/game_steps {
  address_in, best, copied_link, display, drive, heading, place_of, route_copied, tally, title,
}
import ../helpers/handwritten { route_link }
import ../helpers/phones { open_on_phone }
import ../helpers/trips { turns_of }
import ../helpers/workshop_steps { my_towns, play_detour }

with test_tabs

fn share(tab: BrowserTab) -> Text {
  tab.click("Share route")
  expect tab.is_visible(route_copied)
  address_in(tab.copied() else "")
}

// Where each car is drawn, as the workshop would name the nearest spot.
fn spots(tab: BrowserTab) -> Text {
  names = drivers.Driver.all[..tab.count(css(".car"))].map(driver => {
    [x, y, ..] = place_of(tab, driver.name).words().list() else panic("it has no place")
    "{"ABCDEFG"[blocks_in(x)..][..1]}{blocks_in(y) + 1}"
  })

  names.join(" ")
}

// Junctions are 100 apart, and the first is at 72.
fn blocks_in(distance: Str) -> Int {
  ((distance.to_float() else panic("it's no number")) - 22.0).to_int()?.floor_div(100)
    else panic("it's off the map")
}

// The town, the cars, the trails, the list and the tally.
fn scene(tab: BrowserTab) -> List<Text> {
  var parts = title(tab) + display(tab) + [tally(tab), tab.attribute(css(".road"), "d") else ""]
  for driver in drivers.Driver.all[..tab.count(css(".car"))] {
    parts.push(place_of(tab, driver.name))
    parts.push(tab.attribute(css(".trail[stroke='{driver.color}']"), "points") else "")
  }

  for number in 1..=tab.count(css(".directions li")) {
    parts.push(tab.name_of(css(".directions li:nth-child({number}) button")))
  }

  parts
}

// Opens the tab's route in another browser, which has to show just what the tab does.
fn send(tab: BrowserTab, after: Duration = 3s) -> BrowserTab {
  tab.set_frame_rate(2)
  link = share(tab)
  wait(after)
  friend = open_tab(link, browser: "friend")
  friend.set_frame_rate(2)
  expect scene(friend) == scene(tab)
  expect heading(friend) == "A shared route" and heading(tab) == "Sent to everyone"
  friend
}

test "a friend can take an unfinished route home" {
  tab = open_tab("/#town-1")
  expect tab.is_disabled("Share route")
  drive(tab, "RR")
  friend = send(tab)
  expect friend.address() == route_link("town-1", "RR") and tab.address() == "/#town-1"
  expect title(friend)[0] == "Little Echo" and spots(friend) == "C1 C1"
  expect tally(friend) == "2 so far · par 4"
  friend.click("Hint")
  expect display(friend)[0] == "Try going left."
  drive(friend, "L")
  expect heading(friend) == "Sent to everyone"
  friend.reload()
  expect tally(friend) == "3 so far · par 4"
  drive(friend, "L")
  expect display(friend)[0] == "Everyone has arrived." and best(friend) == "Best: 3 of 3 stars"
}

test "what's waiting to be put back isn't shared, and Copy link gives the town alone" {
  tab = open_tab("/#town-1")
  drive(tab, "RRL")
  tab.click("Undo")
  friend = send(tab)
  expect tally(friend) == "2 so far · par 4"
  expect tab.count(css(".put-back")) == 1 and friend.count(css(".put-back")) == 0
  expect share(friend) == friend.address()
  third = open_tab(copied_link(friend), browser: "third")
  expect title(third)[0] == "Little Echo" and tally(third) == "0 so far · par 4"
  tab.click("Restart")
  expect tab.is_disabled("Share route")
}

test "a splash can be shared, and undone" {
  tab = open_tab("/#town-1")
  drive(tab, "RL")
  friend = send(tab)
  expect spots(friend) == "C3 B1" and friend.count(css("[data-driver=you].afloat")) == 1
  expect ["Left", "Straight on", "Right"].all(it => friend.is_disabled(it))
  friend.click("Undo")
  wait(2s)
  expect tally(friend) == "1 so far · par 4" and friend.count(css(".car.afloat")) == 0
}

test "a win can be shared except during its replay, and the link's own can be replayed" {
  tab = open_tab("/#town-1")
  tab.set_frame_rate(2)
  drive(tab, "RRLL")
  link = share(tab)
  for is_shared in [false, true] {
    tab.click("Replay")
    wait(100ms)
    for played in 0..4 {
      expect tally(tab) == "{played} so far · par 4" and tab.is_disabled("Share route")
      wait(1100ms)
    }

    expect tally(tab) == "4 so far · par 4" and tab.is_enabled("Share route")
    expect heading(tab) == if is_shared { "A shared route" } else { "Sent to everyone" }
    tab.visit("/#town-2")
    tab.visit(link)
    expect title(tab)[0] == "Little Echo" and tally(tab) == "4 so far · par 4"
    expect heading(tab) == "A shared route" and tab.count(css(".car.parked")) == 2
  }
}

test "a route in a home-made town brings the town along, and leaves the friend's workshop alone" {
  set_time_limit(2m)
  tab = open_tab("/#town-1")
  play_detour(tab)
  drive(tab, "RRLS")
  friend = send(tab)
  expect title(friend) == ["Duck Pond", "A home-made town"] and spots(friend) == "A1 A1"
  expect tally(friend) == "4 so far · par 6"
  expect my_towns(friend).is_empty() and friend.stored_keys(:local).is_empty()
  drive(friend, "L")
  friend.reload()
  expect title(friend)[0] == "Duck Pond" and tally(friend) == "5 so far · par 6"
}

// The test's clock starts on 2027-03-01.
test "a route in the daily town opens in that day's town on the next" {
  tab = open_tab("/#daily-2027-03-01")
  drive(tab, "RLLRR")
  friend = send(tab, after: 24h)
  expect title(friend)[1] == "Daily town, 2027-03-01" and tally(friend) == "5 so far · par 12"
}

test "a route in a new city has all five cars where they were" {
  set_time_limit(2m)
  tab = open_tab("/#city-77")
  drive(tab, "RSRSLSSSSRRRLSS")
  friend = send(tab)
  expect tally(friend) == "15 so far · par 21" and spots(friend) == "F5 F5 D3 F5 F5"
}

test "a route of a thousand directions is shared whole" {
  set_time_limit(2m)

  // The red car goes round and round one block of Soggy Bottom.
  letters = "R".repeat(999) + "S"
  tab = open_blank_tab()
  tab.store(:local, "route/town-2", turns_of(letters).map(turn => turn.name).join(" "))
  tab.visit("/#town-2")
  link = share(tab)
  expect link == route_link("town-2", letters)
  expect tally(open_tab(link, browser: "friend")) == "1000 so far · par 5"
}

test "Share route can be reached on a phone, by touch and by Tab" {
  tab = open_on_phone("/#town-1", has_touch_screen: true)
  drive(tab, "RRL")
  tab.click("Undo")
  if each(false, true) {
    tab.tap("Share route")
  } else {
    tab.press_in("Hint", "tab")
    expect tab.is_focused("Share route")
    tab.press("enter")
  }

  expect tab.is_visible(route_copied) and tally(tab) == "2 so far · par 4"
  button = tab.bounding_box("Share route")
  expect button.height >= 40.0 and not tab.overflows_horizontally(css("html"))
  for other in [".tally", ".directions ol", ".put-back"] {
    expect not button.overlaps(tab.bounding_box(css(other)))
  }
}
