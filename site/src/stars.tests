import random
import test_tabs { BrowserTab, css, open_blank_tab, open_tab, wait }
import ./helpers/drags { drag }
import ./helpers/game_steps { best, drive, tally }
import ./helpers/handwritten { route_link }
import ./helpers/phones { fits_across_phone, open_on_phone }

with test_tabs

test "a new town has its best stars beside its name, after Back and a reload too" {
  tab = open_tab("/#hamlet-7")
  drive(tab, "RRLLSLLSSSSLLRR")
  expect best(tab) == "Best: 1 of 3 stars"
  tab.visit("/#town-1")
  expect best(tab) == "Best: 0 of 3 stars"
  tab.back()
  expect best(tab) == "Best: 1 of 3 stars"
  tab.reload()
  expect best(tab) == "Best: 1 of 3 stars"
}

test "stars from an earlier visit show in every kind of town, and in no other" {
  tab = open_blank_tab()
  tab.store(:local, "scores", `{"best":{"town-1":2,"daily-2027-01-08":3,"hamlet-7":1}}`)
  for (slug, stars) in [
    ("town-1", 2),
    ("town-12", 0),
    ("daily-2027-01-08", 3),
    ("daily-2027-01-09", 0),
    ("hamlet-7", 1),
    ("village-7", 0),
  ] {
    tab.visit("/#{slug}")
    expect best(tab) == "Best: {stars} of 3 stars"
    expect tab.count(css(".best svg")) == 3 and tab.count(css(".best .won")) == stars
  }
}

const attempts = [
  ("town-1", "RRLSLSLL", 1), ("town-1", "RRLSLL", 2), ("town-1", "RRLL", 3), ("town-1", "RL", 0),
  ("town-2", "RRRSSSLLS", 1), ("town-2", "SRLSRLR", 2), ("hamlet-7", "RRLLSLRRS", 3),
]

test "a town's best is the most that's been won there, in any order and in either tab" {
  set_time_limit(3m)
  tabs = [open_tab("/"), open_tab("/")]
  for tab in tabs { tab.set_frame_rate(2) }
  var order = attempts.map(it => it), rng = random.new(each(0..3)), most = Map<Text, Int>()
  rng.shuffle(edit order)
  for (slug, route, stars) in order {
    for tab in tabs { tab.visit("/#{slug}") }
    player = tabs[rng.below(2)]
    player.press("r")
    expect best(player) == "Best: {most.get(slug) else 0} of 3 stars"
    drive(player, route)
    most[slug] = max(stars, most.get(slug) else 0)
    wait(100ms)
    for tab in tabs { expect best(tab) == "Best: {most[slug]} of 3 stars" }
  }
}

test "stars that can't be saved still show as the best" {
  tab = open_tab("/#town-1")
  tab.set_storage_full(true)
  drive(tab, "RRLSLL")
  tab.press("r")
  expect best(tab) == "Best: 2 of 3 stars"
}

test "the best stars fit beside a long name on a phone" {
  tab = open_on_phone("/#hamlet-1590")
  expect tab.texts(css("hgroup h2")) == ["Nether Drizzlethorpe"]
  (name, stars) = (tab.bounding_box(css("hgroup h2")), tab.bounding_box(css(".best")))
  expect fits_across_phone(tab, css("hgroup h2")) and fits_across_phone(tab, css(".best"))
  expect name.x + name.width <= stars.x
  expect name.y <= stars.y and stars.y + stars.height <= name.y + name.height
  expect not tab.overflows_horizontally(css("html"))
}

// A nearly full browser can have room for a route and none for its stars.
test "a saved win counts as the best, even if its stars weren't saved" {
  (route, stars) = each(
    ("right right left straight left left\n", 2),
    ("right\nright left left", 3),
    ("right right left straight left straight left left\n", 1),
    ("right right left\n", 1),
  )

  tab = open_blank_tab()
  tab.store(:local, "scores", `{"best":{"town-1":1}}`)
  tab.store(:local, "route/town-1", route)
  tab.visit("/#town-2")
  tab.visit("/#town-1")
  expect best(tab) == "Best: {stars} of 3 stars"
  expect tab.stored(:local, "scores") == "\{\"best\":\{\"town-1\":{stars}}}"
}

test "leaving town during a replay keeps the win, and takes no stars along" {
  tab = open_tab("/#town-1")
  tab.set_frame_rate(2)
  drive(tab, "RRLL")
  tab.click("Replay")
  wait(each(100ms, 4300ms))
  tab.visit("/#town-2")
  wait(5s)
  expect best(tab) == "Best: 0 of 3 stars"
  tab.back()
  expect best(tab) == "Best: 3 of 3 stars" and tab.is_visible("None shorter!")
}

test "a shared win earns no stars, however it's watched, until the player drives it home" {
  set_time_limit(2m)
  tab = open_tab(route_link("town-1", "RRLL"))
  tab.set_frame_rate(2)
  tab.click("Replay")
  wait(6s)
  expect tab.is_visible("None shorter!") and best(tab) == "Best: 0 of 3 stars"
  tab.click(each("Undo", "Restart"))
  if each(false, true) { tab.reload() }
  tab.click(css(".put-back"))
  tab.reload()
  tab.click("Replay")
  wait(6s)
  expect tab.is_visible("None shorter!") and best(tab) == "Best: 0 of 3 stars"
  expect tab.stored(:local, "scores") is none
  tab.click("Undo")
  drive(tab, "L")
  expect best(tab) == "Best: 3 of 3 stars"
  expect tab.stored(:local, "route/town-1") == "right right left left\n"
}

test "the player's own ending to a shared win earns its own stars, by a drag too" {
  tab = open_tab(route_link("town-1", "RRLL"))
  tab.click("Undo")
  drive(tab, "SL")
  drag(tab, "A2 B2")
  tab.reload()
  expect tab.stored(:local, "scores") == `{"best":{"town-1":2}}`
}

test "a shared win neither adds to the player's stars nor keeps them from coming back" {
  tab = open_blank_tab()
  tab.store(:local, "route/town-1", "right right left straight left left\n")
  tab.store(:local, "route/town-2", "right right right right left\n")
  tab.visit(route_link("town-1", "RRLL"))
  expect best(tab) == "Best: 2 of 3 stars"
  tab.visit("/#town-2")
  expect tab.stored(:local, "scores") == `{"best":{"town-1":2,"town-2":3}}`
}

const no_stars = "A shared win earns no stars."

// What the satnav says of a win, once the cars have parked. Stars are given by their name.
fn finish(tab: BrowserTab) -> List<Text> {
  wait(6s)
  stars = css(".satnav .stars")
  lines = tab.texts(css(".finish p"))
  if tab.is_visible(stars) { [tab.name_of(stars)] + lines } else { lines }
}

test "the satnav says that a shared win earns no stars, and shows them for the player's own" {
  set_time_limit(2m)
  tab = open_tab("/#route-town-1-RRLL.850")
  tab.set_frame_rate(2)
  expect finish(tab) == [no_stars, "None shorter!"]
  tab.click("Replay")
  expect finish(tab) == [no_stars, "None shorter!"]
  tab.click("Undo")
  tab.click("Put back 1 direction")
  expect finish(tab) == [no_stars, "None shorter!"]
  tab.reload()
  expect finish(tab) == [no_stars, "None shorter!"]
  tab.click("Undo")
  drive(tab, "L")
  expect finish(tab) == ["3 of 3 stars", "None shorter!"] and best(tab) == "Best: 3 of 3 stars"
  tab.visit("/#route-town-1-RRLSLL.41")
  expect finish(tab) == [no_stars, "It can be done in 4."] and best(tab) == "Best: 3 of 3 stars"
}

test "a shared win that's brought back as the player's route still earns no stars" {
  set_time_limit(2m)
  tab = open_tab("/#route-town-1-RRLL.850")
  tab.set_frame_rate(2)
  tab.click("Undo")
  tab.click("Put back 1 direction")
  tab.visit("/#route-town-1-RL.387")
  tab.click("Undo")
  tab.click("Bring back my route")
  for _ in 0..2 {
    expect finish(tab) == [no_stars, "None shorter!"]
    expect tally(tab) == "4 so far · par 4" and best(tab) == "Best: 0 of 3 stars"
    tab.reload()
  }
}

test "the words about a shared win fit a phone, clear of the satnav's buttons" {
  tab = open_on_phone(route_link("town-1", each("RRLL", "RRLSLL")))
  expect finish(tab)[0] == no_stars and not tab.overflows_horizontally(css("html"))
  room = tab.bounding_box(css(".finish"))
  for line in tab.bounding_boxes(css(".finish p")) {
    expect room.y <= line.y and line.y + line.height <= room.y + room.height
    expect tab.bounding_boxes(css(".satnav button")).all(button => not button.overlaps(line))
  }
}
