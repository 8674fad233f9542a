import test_tabs { BrowserTab, css, open_tab, wait }
import ./helpers/game_steps { best, display, drive, place_of, postcard, prize, tally }
import ./helpers/workshop_steps { open_workshop }
import ./keys

with test_tabs

test "a hint lights the button and the junction to try, until the next move" {
  tab = open_tab("/")
  drive(tab, "RR")
  tab.click("Hint")
  expect display(tab) == ["Try going left.", "Everyone can be parked in 2 more directions."]
  expect tab.texts(css("button.hinted")) == ["Left"]
  expect tab.attribute(css(".signpost.hinted"), "data-turn") == "left"
  drive(tab, "L")
  expect tab.count(css(".hinted")) == 0 and display(tab)[0] == "Turn left."
}

test "in the lake, a hint says to undo, and it doesn't follow you to another town" {
  tab = open_tab("/")
  drive(tab, "RL")
  tab.press("h")
  expect display(tab) == ["Recalculating…", "Undo 1 direction, and ask me again."]
  tab.click("Towns")
  tab.click(postcard("Soggy Bottom"))
  expect display(tab)[0] == "Where to?"
  tab.press("h")
  expect display(tab) == ["Try going right.", "Everyone can be parked in 5 more directions."]
}

test "after a restart, a hint doesn't lead back along the old detour" {
  tab = open_tab("/")
  drive(tab, "RRLS")
  for key in ["h", "r", "h"] { tab.press(key) }
  expect display(tab)[1] == "Everyone can be parked in 4 more directions."
}

test "hints are free" {
  tab = open_tab("/")
  for _ in 0..4 {
    tab.click("Hint")
    tab.click(css("button.hinted"))
  }

  expect tab.stored(:local, "scores") == `{"best":{"town-1":3}}`

  // There's nothing left to hint at, even while the win is replayed.
  tab.click("Replay")
  tab.press("h")
  expect display(tab)[0] == "Where to?"
}

test "a player who ignores a hint gets the next from where they are" {
  tab = open_tab("/")
  drive(tab, "RRL")
  tab.click("Hint")
  expect display(tab) == ["Try going left.", "Everyone can be parked in 1 more direction."]
  drive(tab, "S")
  tab.click("Hint")
  expect display(tab) == ["Try going left.", "Everyone can be parked in 2 more directions."]
}

test "the satnav admits it when a hint's search gives up" {
  set_time_limit(2m)
  tab = open_tab("/#city-196")
  drive(tab, "RLRLRL")
  tab.click("Hint")
  expect display(tab) == [
    "Recalculating…",
    "I couldn't try every way. Undo 5 directions to get back to one that I know.",
  ]
}

test "a win is celebrated only once the cars have come to rest" {
  tab = open_tab("/")
  drive(tab, "RRLL")
  expect not tab.is_visible("Next town")
  wait(2s)
  expect tab.is_visible("Next town")
}

test "with reduced motion, the cars go straight to where they end up" {
  tab = open_tab("/")
  tab.set_reduced_motion(true)
  drive(tab, "R")
  wait(100ms)
  expect place_of(tab, "you") == "297.0 172.0 at 270.0"
}

test "a replay plays the player's own route to the end, even if it's pressed twice" {
  tab = open_tab("/")
  drive(tab, "RRLSLL")
  tab.click("Replay")
  wait(2500ms)
  expect tally(tab) == "2 so far · par 4" and tab.count(css(".confetti")) == 0
  tab.click("Replay")
  wait(6s)
  expect prize(tab) == "2 of 3 stars" and tally(tab) == "6 so far · par 4"
  expect tab.count(css(".confetti")) == 1
}

test "a replay stops when the player takes over, or leaves town" {
  tab = open_tab("/")
  drive(tab, "RRLL")
  tab.click("Replay")
  wait(2500ms)
  leaves = each(false, true)
  if leaves {
    tab.click("Towns")
    tab.click(postcard("Soggy Bottom"))
  } else {
    tab.click("Undo")
  }

  wait(5s)
  expect tally(tab) == if leaves { "0 so far · par 5" } else { "1 so far · par 4" }
}

test "a stray arrow key during a replay doesn't destroy the win" {
  tab = open_tab("/#town-1")
  tab.set_frame_rate(5)
  drive(tab, "RRLL")
  tab.click("Replay")
  wait(1500ms)
  expect tally(tab) == "1 so far · par 4"
  tab.press("left")
  wait(3s)
  expect prize(tab) == "3 of 3 stars" and tally(tab) == "4 so far · par 4"
  tab.reload()
  expect prize(tab) == "3 of 3 stars" and tally(tab) == "4 so far · par 4"
}

test "the turns are off during a replay, and an undo stops it with the win to put back" {
  tab = open_tab("/#town-2")
  tab.set_frame_rate(5)
  drive(tab, "RRRRL")
  tab.click("Replay")
  for played in 0..=2 {
    if played > 0 { wait(1200ms) }
    expect ["Left", "Straight on", "Right"].all(it => tab.is_disabled(it))
    for key in ["left", "up", "right"] { tab.press(key) }
    expect tally(tab) == "{played} so far · par 5"
  }

  tab.click("Undo")
  expect tally(tab) == "1 so far · par 5" and tab.is_enabled("Right")
  tab.click("Put back 4 directions")
  expect prize(tab) == "3 of 3 stars" and tally(tab) == "5 so far · par 5"
}

// Replays the win until it has given this many directions.
fn replay_as_far_as(tab: BrowserTab, played: Int) {
  tab.click("Replay")
  wait(1100ms * played + 100ms)
  expect tally(tab).starts_with("{played} so far")
}

type Control = press(key: Text) | click(target: Text)

fn listed(number: Int) -> Text { css(".satnav li:nth-child({number}) button") }

// Every key, and every button that the satnav has on offer just now.
fn controls(tab: BrowserTab) -> List<Control> {
  labels = tab.texts(css(".satnav button:enabled:not(li *)"))
  keys.commands.map(command => Control.press(command.keys))
    + labels.map(label => Control.click(label))
    + List.filled_by(tab.count(css(".satnav li button")), index => Control.click(listed(index + 1)))
}

fn use(tab: BrowserTab, control: Control) {
  match control {
    :press(key) => tab.press(key)
    :click(target) => tab.click(target)
  }
}

test "no key or button loses a win, at any stage of its replay" {
  set_time_limit(3m)
  tab = open_tab("/#town-1")
  tab.set_frame_rate(1)
  drive(tab, "RRLL")
  played = each(0..4)
  replay_as_far_as(tab, played)
  for control in controls(tab) {
    replay_as_far_as(tab, played)
    use(tab, control)
    wait(5s)
    kept = tab.stored(:local, "route/town-1") else ""
    expect kept.words().list() == ["right", "right", "left", "left"]
    if tab.is_visible(css(".put-back")) { tab.click(css(".put-back")) }
    expect display(tab) == ["Everyone has arrived.", "That took 4 directions, and nobody got wet."]
  }
}

test "a tap on the direction that a replay has just given stops it there" {
  tab = open_tab("/#town-1")
  tab.set_frame_rate(2)
  drive(tab, "RRLL")
  replay_as_far_as(tab, 2)
  tab.click("2. Turn right. Bo can't, and waits.")
  wait(5s)
  expect tally(tab) == "2 so far · par 4" and tab.is_visible("Put back 2 directions")
}

test "every way of going back stops a replay at any stage, and steering then works" {
  set_time_limit(3m)
  tab = open_tab("/#town-1")
  tab.set_frame_rate(1)
  drive(tab, "RRLL")
  played = each(0..4)

  // Each has how many directions it leaves.
  undone = max(played - 1, 0)
  var ways: List<(Control, Int)> = [
    (:press("down"), undone),
    (:press("backspace"), undone),
    (:click("Undo"), undone),
    (:press("r"), 0),
    (:click("Restart"), 0),
  ]
  for number in 1..=played { ways.push((:click(listed(number)), number)) }
  for (control, left) in ways {
    replay_as_far_as(tab, played)
    use(tab, control)
    wait(2s)
    expect tally(tab) == "{left} so far · par 4"
    expect tab.is_visible("Put back {(4 - left).with_noun("direction", "directions")}")
    drive(tab, "RRLL"[left..])
    expect display(tab)[0] == "Everyone has arrived."
  }
}

test "leaving town during a replay keeps the win, and takes no stars along" {
  tab = open_tab("/#town-1")
  tab.set_frame_rate(2)
  drive(tab, "RRLL")
  tab.click("Replay")
  wait(each(100ms, 4300ms))
  tab.visit("/#town-2")
  wait(5s)
  expect best(tab) == "Best: 0 of 3 stars"
  tab.back()
  expect best(tab) == "Best: 3 of 3 stars" and tab.is_visible("None shorter!")
}

test "going to the workshop during a replay keeps the win" {
  tab = open_tab("/#town-1")
  tab.set_frame_rate(2)
  drive(tab, "RRLL")
  tab.click("Replay")
  wait(1500ms)
  open_workshop(tab)
  tab.back()
  expect tally(tab) == "4 so far · par 4" and tab.is_visible("None shorter!")
}
