import random
import test_tabs { BrowserTab, css, open_blank_tab, open_tab, wait }
import ./grid { Turn }
import ./helpers/drags { let_go, press, slide }
import ./helpers/game_steps { Move, best, drive, make_move, place_of, postcard, tally }
import ./helpers/phones { phone_size }

test "a route reads back as it was written" (turns: List<Turn>) {
  expect read(written(turns)) == turns
}

table Stop | slug: Str  | solution: Str {
  first    | "town-1"   | "RRLL"
  second   | "town-2"   | "RRRRL"
  made_up  | "hamlet-7" | "RRLLSLRRS"
}

type Step = steer(Turn) | undo | win | go(Stop) | look_away | reload | reload_in_replay | bad_link

// Every kind of step, in an order that the seed chooses, and then a look at each town.
fn outing(seed: Int) -> List<Step> {
  visits = Stop.all.map(stop => Step.go(stop))
  var steps: List<Step> = [:undo, :win, :win, :look_away, :reload, :reload_in_replay, :bad_link]
  steps += visits + Turn.all.flat_map(turn => List.filled(2, Step.steer(turn)))
  var rng = random.new(seed)
  rng.shuffle(edit steps)
  steps + visits + [:win, :reload_in_replay]
}

fn settled_screen(tab: BrowserTab) -> Text {
  wait(3s)
  tab.texts(css("main")).join("") + (tab.attribute(css(".trail.lead"), "points") else "")
}

test "every town is just as the player left it, however they come back" with test_tabs {
  set_time_limit(3m)
  tab = open_tab("/#town-1")
  tab.set_frame_rate(2)
  var here = Stop.first, left = Map<Stop, Text>()
  left[here] = settled_screen(tab)
  for step in outing(each(0..4)) {
    match step {
      :steer(turn) => if tab.is_visible(turn.label) and tab.is_enabled(turn.label) {
        tab.click(turn.label)
      }
      :undo => tab.press("down")
      :win => {
        tab.press("r")
        drive(tab, here.solution)
      }
      :go(stop) => {
        here = stop
        tab.visit("/#{stop.slug}")
      }
      :look_away => {
        tab.click("Towns")
        tab.click(postcard("Last Orders"))
        tab.back()
      }
      :reload => tab.reload()
      :reload_in_replay => if tab.is_visible("Replay") {
        tab.click("Replay")
        wait(1500ms)
        tab.reload()
      }
      :bad_link => tab.visit("/#nowhere")
    }

    screen = settled_screen(tab)
    if step is :steer(_) | :undo | :win or not left.has(here) { left[here] = screen }
    expect screen == left[here]
  }
}

test "a damaged route is kept as far as it makes sense" with test_tabs {
  (text, count) = each(
    ("right right left", 3),
    ("right right sideways left", 2),
    ("right right right left", 2),
    ("right left left", 2),
    ("right\nright right left", 1),
    ("right sideways\nleft", 1),
    ("\{}", 0),
  )

  tab = open_blank_tab()
  tab.store(:local, "route/town-1", text)
  tab.visit("/")
  expect tally(tab) == "{count} so far · par 4"
}

test "two tabs keep each other's routes" with test_tabs {
  (first, second) = (open_tab("/#town-1"), open_tab("/#town-2"))
  drive(first, "R")
  drive(second, "RRR")
  drive(first, "R")
  first.visit("/#town-2")
  second.visit("/#town-1")
  expect tally(first) == "3 so far · par 5" and tally(second) == "2 so far · par 4"
}

test "a route that can't be saved outlasts a bad link" with test_tabs {
  tab = open_tab("/")
  tab.set_storage_full(true)
  drive(tab, "RR")
  tab.visit("/#nowhere")
  expect tab.address() == "/#town-1" and tally(tab) == "2 so far · par 4"
}

type Cut = undo_button | undo_key | restart_button | restart_key | first_in_list | replay_and_undo

test "however a route is cut short, even twice over, all of it can be put back" with test_tabs {
  set_time_limit(3m)
  tab = open_tab("/")
  tab.set_frame_rate(2)
  drive(tab, "RRLSLL")
  whole = settled_screen(tab)
  cuts_again = each(false, true)
  for cut in Cut.all {
    match cut {
      :undo_button => tab.click("Undo")
      :undo_key => tab.press("backspace")
      :restart_button => tab.click("Restart")
      :restart_key => tab.press("r")
      :first_in_list => tab.click(css("ol li:first-child button"))
      :replay_and_undo => {
        tab.click("Replay")
        wait(2500ms)
        tab.press("down")
      }
    }

    if cuts_again { tab.press("down") }
    expect settled_screen(tab) != whole
    tab.click(css(".put-back"))
    expect settled_screen(tab) == whole
  }

  tab.reload()
  expect settled_screen(tab) == whole
}

const notice = "Your route couldn't be saved on this device."

test "a route that can't be saved gets a notice, once for each load of the page" with test_tabs {
  tab = open_tab("/#town-1")
  tab.set_storage_full(true)
  drive(tab, "R")
  expect tab.is_visible(notice)
  tab.click("Dismiss")
  drive(tab, "R")
  expect tally(tab) == "2 so far · par 4" and not tab.is_visible(notice)
  tab.visit("/#town-2")
  drive(tab, "R")
  expect tally(tab) == "1 so far · par 5" and not tab.is_visible(notice)
  tab.reload()
  drive(tab, "R")
  expect tab.is_visible(notice)
}

test "every kind of move is either saved, or said not to be" with test_tabs {
  set_time_limit(3m)
  (move, is_full) = (each(Move.all), each(false, true))
  saved = if move == :stop_replay { "right right left left\n" } else { "right right\nleft" }
  tab = open_blank_tab()
  tab.store(:local, "route/town-1", saved)
  tab.visit("/#town-1")
  tab.set_storage_full(is_full)
  expect not tab.is_visible(notice)
  make_move(tab, move)
  expect tab.is_visible(notice) == is_full
  as_left = tally(tab)
  tab.reload()
  expect (tally(tab) == as_left) == not is_full
}

test "the notice doesn't take the focus or interrupt a drag" with test_tabs {
  (width, height) = each((1280, 740), phone_size)
  tab = open_tab("/#town-1")
  tab.resize(width, height)
  tab.set_storage_full(true)
  if each(false, true) {
    tab.press_in("Right", "enter")
    expect tab.is_visible(notice) and tab.is_focused("Right")
    for key in ["right", "left", "left"] { tab.press(key) }
  } else {
    press(tab, "D2", hand: :finger)
    slide(tab, "C2", hand: :finger)
    expect tab.is_visible(notice)
    slide(tab, "C1 B1 B2", hand: :finger)
    let_go(tab, hand: :finger)
  }

  expect tally(tab) == "4 so far · par 4"
}

test "the notice about stars shows too, and doesn't cover the route's" with test_tabs {
  (width, height) = each((800, 740), phone_size)
  tab = open_tab("/#town-1")
  tab.resize(width, height)
  tab.set_storage_full(true)
  drive(tab, "RRLL")
  wait(1m)
  expect tab.is_visible(notice)
  expect tab.has_text(css("#notices"), "Your changes couldn't be saved on this device.")
  expect not tab.bounding_box(css(".toast")).overlaps(tab.bounding_box(css("#notices")))
}

// If this fails, shared wins that browsers have saved would earn stars.
test "a saved route that's marked as a shared win still earns no stars" with test_tabs {
  tab = open_blank_tab()
  tab.store(:local, "route/town-1", "right right\nleft left\nborrowed")
  tab.visit("/#town-1")
  expect tally(tab) == "2 so far · par 4"
  tab.click("Put back 2 directions")
  wait(3s)
  expect tab.is_visible("A shared win earns no stars.") and best(tab) == "Best: 0 of 3 stars"
}

test "a reload keeps the town and the route" with test_tabs {
  tab = open_tab("/#town-2")
  drive(tab, "RR")
  tab.reload()
  expect tab.is_visible("Soggy Bottom") and tally(tab) == "2 so far · par 5"
}

test "a route is still there after a look at another town" with test_tabs {
  tab = open_tab("/")
  drive(tab, "R")
  tab.click("Towns")
  tab.click(postcard("Soggy Bottom"))
  tab.back()
  expect tally(tab) == "1 so far · par 4" and place_of(tab, "you") == "297.0 172.0 at 270.0"
}

test "a browser with no room to save can still be played to a win" with test_tabs {
  tab = open_tab("/")
  tab.set_storage_full(true)
  drive(tab, "RRLL")
  wait(2s)
  expect tab.is_visible("None shorter!")
}
