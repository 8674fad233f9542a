// What happens to a player who opens the link to a route. Most of the links are written by hand.
import test_tabs { BrowserTab, css, open_tab, wait }
import ../helpers/game_steps { Move, display, drive, heading, make_move, postcard, tally, title }
import ../helpers/handwritten { route_link }
import ../helpers/workshop_steps { open_workshop }

with test_tabs

const refusal = "That link doesn't lead to a town."

fn shows_shared(tab: BrowserTab, count: Int) -> Bool {
  heading(tab) == "A shared route" and tally(tab) == "{count} so far · par 4"
}

fn shows_own(tab: BrowserTab, count: Int) -> Bool {
  heading(tab) == "Sent to everyone" and tally(tab) == "{count} so far · par 4"
}

test "any move makes a shared route the player's own, and a reload brings back what they did" {
  set_time_limit(2m)
  (move, count) = each(
    (Move.button, 3),
    (Move.key, 3),
    (Move.tap, 3),
    (Move.drag, 4),
    (Move.undo, 1),
    (Move.restart, 0),
    (Move.in_list, 1),
  )

  tab = open_tab(route_link("town-1", "RR"))
  expect title(tab) == ["Little Echo", "Town 1 of 12"] and shows_shared(tab, 2)

  // The address changes partway through the drag, which mustn't interrupt it.
  make_move(tab, move)
  expect shows_own(tab, count) and tab.address() == "/#town-1"
  tab.reload()
  expect shows_own(tab, count)
  expect tab.count(css(".put-back")) == if count < 2 { 1 } else { 0 }
}

test "a shared route outlasts all that isn't a move, and nothing is saved" {
  link = route_link("town-1", "RR")
  tab = open_tab(link)
  tab.click("Hint")
  tab.press("right")  // The red car has no such turn.
  tab.click(css("ol li:last-child button"))
  tab.visit("/#nowhere")
  expect tab.is_visible(refusal) and display(tab)[0] == "Try going left."
  expect shows_shared(tab, 2) and tab.address() == link
  open_workshop(tab)
  tab.click("Back to Little Echo")
  expect shows_shared(tab, 2) and tab.address() == link
  tab.reload()
  tab.visit("/#town-2")
  expect heading(tab) == "Sent to everyone"
  tab.back()
  expect shows_shared(tab, 2) and tab.stored_keys(:local).is_empty()
}

test "looking at a shared route leaves the player's own in that town alone" {
  tab = open_tab("/#town-1")
  drive(tab, "RRLS")
  tab.click("Undo")
  tab.visit(route_link("town-1", "RL"))
  expect shows_shared(tab, 2) and tab.count(css(".put-back")) == 0
  if each(false, true) {
    tab.back()
  } else {
    tab.click("Towns")
    tab.click(postcard("Little Echo"))
  }

  expect shows_own(tab, 3) and tab.is_visible("Put back 1 direction")
}

test "a link can follow another in the same town, or be opened again after a move" {
  tab = open_tab(route_link("town-1", "RRL"))
  tab.visit(route_link("town-1", "R"))
  expect shows_shared(tab, 1)
  drive(tab, "R")
  tab.visit(route_link("town-1", "R"))
  expect shows_shared(tab, 1)
  tab.back()
  expect shows_own(tab, 2)
}

test "a route's link stops a replay, and leaves the workshop" {
  tab = open_tab("/#town-1")
  tab.set_frame_rate(2)
  drive(tab, "RRLL")
  tab.click("Replay")
  if each(false, true) { open_workshop(tab) }
  tab.visit(route_link("town-1", "R"))
  wait(5s)
  expect shows_shared(tab, 1)
}

test "a shared route in one tab isn't disturbed by moves in another, and the later move is kept" {
  (visitor, player) = (open_tab(route_link("town-1", "RRL")), open_tab("/#town-1"))
  drive(player, "R")
  visitor.reload()
  player.reload()
  expect shows_shared(visitor, 3) and shows_own(player, 1)
  drive(visitor, "S")
  player.reload()
  expect shows_own(player, 4)
}

test "a shared route can be driven on with storage full" {
  tab = open_tab("/#town-2")
  tab.set_storage_full(true)
  tab.visit(route_link("town-1", "RR"))
  expect shows_shared(tab, 2) and tab.count(css(".toast")) == 0
  drive(tab, "L")
  expect shows_own(tab, 3) and tab.is_visible("Your route couldn't be saved on this device.")
}

test "a route that's damaged or can't be driven leaves the open town as it is" {
  city = route_link("city-77", "RSRSLSSSSRRRLSS")
  tab = open_tab("/#town-2")
  drive(tab, "R")
  for link in [
    route_link("town-1", "L"),
    route_link("town-1", "RLR"),
    route_link("town-1", "RRLLS"),
    route_link("town-2", "RRRRLS"),
    route_link("town-2", ""),
    city[.."/#route-city-77-RSRSLSS".size],
    city[.."/#route-city-77".size],
  ] {
    tab.visit(link)
    expect tab.is_visible(refusal) and tab.address() == "/#town-2"
    expect title(tab)[0] == "Soggy Bottom" and tally(tab) == "1 so far · par 5"
    expect heading(tab) == "Sent to everyone"
    tab.click("Dismiss")
  }
}

test "a route that can't be driven, as the page loads, leaves a town to play" {
  tab = open_tab(route_link("town-2", "RRRRLS"))
  expect tab.is_visible(refusal) and shows_own(tab, 0) and tab.address() == "/#town-1"
}

test "nothing that's pressed at random breaks a shared route" {
  set_time_limit(3m)
  tab = open_tab(route_link("town-1", each("RL", "RRLL")))
  tab.set_frame_rate(10)
  tab.run_random_steps(40)
}
