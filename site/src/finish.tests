import test_tabs { BrowserTab, css, open_tab, wait }
import ./helpers/game_steps { display, drive, postcard, tally }
import ./keys
import ./tour

with test_tabs

fn prize(tab: BrowserTab) -> Text? {
  wait(2s)
  tab.attribute(css(".prize"), "aria-label")
}

test "longer routes win fewer stars" {
  // Par is 4, so 6 is the most that wins two stars.
  (route, stars, remark) = each(
    ("RRLL", "3 of 3 stars", "None shorter!"),
    ("RRLSLL", "2 of 3 stars", "It can be done in 4."),
    ("RRLSLSLL", "1 of 3 stars", "It can be done in 4."),
  )

  tab = open_tab("/")
  drive(tab, route)
  expect prize(tab) == stars and tab.is_visible(remark)
  expect "{tab.count(css(".prize .won"))} of 3 stars" == stars
}

test "the best score is kept, and the page opens at the first town that has none" {
  tab = open_tab("/")
  drive(tab, "RRLL")
  tab.click("Restart")
  drive(tab, "RRLSLSLL")
  tab.visit("/")
  expect tab.is_visible("Soggy Bottom")
  tab.click("Towns")
  expect tab.attribute(css("[aria-label*='Little Echo'] .stars"), "aria-label") == "3 of 3 stars"
  expect tab.attribute(css("[aria-label*='Soggy Bottom'] .stars"), "aria-label") == "0 of 3 stars"
}

test "parking too soon wins nothing" {
  tab = open_tab("/#town-3")
  drive(tab, "S")
  wait(2s)
  expect tab.is_visible("You parked too soon.") and not tab.is_visible("Next town")
  expect tab.stored(:local, "scores") is none
}

test "a replay plays the player's own route to the end, even if it's pressed twice" {
  tab = open_tab("/")
  drive(tab, "RRLSLL")
  tab.click("Replay")
  wait(2500ms)
  expect tally(tab) == "2 so far · par 4" and tab.count(css(".confetti")) == 0
  tab.click("Replay")
  wait(6s)
  expect prize(tab) == "2 of 3 stars" and tally(tab) == "6 so far · par 4"
  expect tab.count(css(".confetti")) == 1
}

test "a replay stops when the player takes over, or leaves town" {
  tab = open_tab("/")
  drive(tab, "RRLL")
  tab.click("Replay")
  wait(2500ms)
  leaves = each(false, true)
  if leaves {
    tab.click("Towns")
    tab.click(postcard("Soggy Bottom"))
  } else {
    tab.click("Undo")
  }

  wait(5s)
  expect tally(tab) == if leaves { "0 so far · par 5" } else { "1 so far · par 4" }
}

test "the whole tour can be played at par, and leads on to a new city" {
  set_time_limit(5m)
  tab = open_tab("/")
  tab.set_frame_rate(5)
  for level in tour.levels {
    expect tab.is_visible(level.name) and tally(tab).starts_with("0 so far")
    for turn in level.puzzle.solution { tab.click(turn.label) }
    expect prize(tab) == "3 of 3 stars"
    tab.press("enter")
  }

  expect tab.is_visible("A new city")
}

test "two tabs keep each other's stars" {
  first = open_tab("/#town-1")
  second = open_tab("/#town-2")
  drive(first, "RRLL")
  drive(second, "RRRRL")
  wait(2s)
  first.click("Towns")
  expect first.count(css(".postcard [aria-label='3 of 3 stars']")) == 2
}

test "a stray arrow key during a replay doesn't destroy the win" {
  tab = open_tab("/#town-1")
  tab.set_frame_rate(5)
  drive(tab, "RRLL")
  tab.click("Replay")
  wait(1500ms)
  expect tally(tab) == "1 so far · par 4"
  tab.press("left")
  wait(3s)
  expect prize(tab) == "3 of 3 stars" and tally(tab) == "4 so far · par 4"
  tab.reload()
  expect prize(tab) == "3 of 3 stars" and tally(tab) == "4 so far · par 4"
}

test "the turns are off during a replay, and an undo stops it with the win to put back" {
  tab = open_tab("/#town-2")
  tab.set_frame_rate(5)
  drive(tab, "RRRRL")
  tab.click("Replay")
  for played in 0..=2 {
    if played > 0 { wait(1200ms) }
    expect ["Left", "Straight on", "Right"].all(it => tab.is_disabled(it))
    for key in ["left", "up", "right"] { tab.press(key) }
    expect tally(tab) == "{played} so far · par 5"
  }

  tab.click("Undo")
  expect tally(tab) == "1 so far · par 5" and tab.is_enabled("Right")
  tab.click("Put back 4 directions")
  expect prize(tab) == "3 of 3 stars" and tally(tab) == "5 so far · par 5"
}

// Replays the win until it has given this many directions.
fn replay_as_far_as(tab: BrowserTab, played: Int) {
  tab.click("Replay")
  wait(1100ms * played + 100ms)
  expect tally(tab).starts_with("{played} so far")
}

type Control = press(key: Text) | click(target: Text)

fn listed(number: Int) -> Text { css(".satnav li:nth-child({number}) button") }

// Every key, and every button that the satnav has on offer just now.
fn controls(tab: BrowserTab) -> List<Control> {
  labels = tab.texts(css(".satnav button:enabled:not(li *)"))
  keys.commands.map(command => Control.press(command.keys))
    + labels.map(label => Control.click(label))
    + List.filled_by(tab.count(css(".satnav li button")), index => Control.click(listed(index + 1)))
}

fn use(tab: BrowserTab, control: Control) {
  match control {
    :press(key) => tab.press(key)
    :click(target) => tab.click(target)
  }
}

test "no key or button loses a win, at any stage of its replay" {
  set_time_limit(3m)
  tab = open_tab("/#town-1")
  tab.set_frame_rate(1)
  drive(tab, "RRLL")
  played = each(0..4)
  replay_as_far_as(tab, played)
  for control in controls(tab) {
    replay_as_far_as(tab, played)
    use(tab, control)
    wait(5s)
    saved = tab.stored(:local, "route/town-1") else ""
    expect saved.words().list() == ["right", "right", "left", "left"]
    if tab.is_visible(css(".put-back")) { tab.click(css(".put-back")) }
    expect display(tab) == ["Everyone has arrived.", "That took 4 directions, and nobody got wet."]
  }
}

test "a tap on the direction that a replay has just given stops it there" {
  tab = open_tab("/#town-1")
  tab.set_frame_rate(2)
  drive(tab, "RRLL")
  replay_as_far_as(tab, 2)
  tab.click("2. Turn right. Bo can't, and waits.")
  wait(5s)
  expect tally(tab) == "2 so far · par 4" and tab.is_visible("Put back 2 directions")
}

test "every way of going back stops a replay at any stage, and steering then works" {
  set_time_limit(3m)
  tab = open_tab("/#town-1")
  tab.set_frame_rate(1)
  drive(tab, "RRLL")
  played = each(0..4)

  // Each has how many directions it leaves.
  undone = max(played - 1, 0)
  var ways: List<(Control, Int)> = [
    (:press("down"), undone),
    (:press("backspace"), undone),
    (:click("Undo"), undone),
    (:press("r"), 0),
    (:click("Restart"), 0),
  ]
  for number in 1..=played { ways.push((:click(listed(number)), number)) }
  for (control, left) in ways {
    replay_as_far_as(tab, played)
    use(tab, control)
    wait(2s)
    expect tally(tab) == "{left} so far · par 4"
    expect tab.is_visible("Put back {(4 - left).with_noun("direction", "directions")}")
    drive(tab, "RRLL"[left..])
    expect display(tab)[0] == "Everyone has arrived."
  }
}
