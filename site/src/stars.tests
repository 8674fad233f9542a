import random
import test_tabs { css, open_blank_tab, open_tab, wait }
import ./helpers/game_steps { best, drive }
import ./helpers/phones { fits_across_phone, open_on_phone }

with test_tabs

test "a new town has its best stars beside its name, after Back and a reload too" {
  tab = open_tab("/#hamlet-7")
  drive(tab, "RRLLSLLSSSSLLRR")
  expect best(tab) == "Best: 1 of 3 stars"
  tab.visit("/#town-1")
  expect best(tab) == "Best: 0 of 3 stars"
  tab.back()
  expect best(tab) == "Best: 1 of 3 stars"
  tab.reload()
  expect best(tab) == "Best: 1 of 3 stars"
}

test "stars from an earlier visit show in every kind of town, and in no other" {
  tab = open_blank_tab()
  tab.store(:local, "scores", `{"best":{"town-1":2,"daily-2027-01-08":3,"hamlet-7":1}}`)
  for (slug, stars) in [
    ("town-1", 2),
    ("town-12", 0),
    ("daily-2027-01-08", 3),
    ("daily-2027-01-09", 0),
    ("hamlet-7", 1),
    ("village-7", 0),
  ] {
    tab.visit("/#{slug}")
    expect best(tab) == "Best: {stars} of 3 stars"
    expect tab.count(css(".best svg")) == 3 and tab.count(css(".best .won")) == stars
  }
}

const attempts = [
  ("town-1", "RRLSLSLL", 1), ("town-1", "RRLSLL", 2), ("town-1", "RRLL", 3), ("town-1", "RL", 0),
  ("town-2", "RRRSSSLLS", 1), ("town-2", "SRLSRLR", 2), ("hamlet-7", "RRLLSLRRS", 3),
]

test "a town's best is the most that's been won there, in any order and in either tab" {
  set_time_limit(3m)
  tabs = [open_tab("/"), open_tab("/")]
  for tab in tabs { tab.set_frame_rate(2) }
  var order = attempts.map(it => it), rng = random.new(each(0..3)), most = Map<Text, Int>()
  rng.shuffle(edit order)
  for (slug, route, stars) in order {
    for tab in tabs { tab.visit("/#{slug}") }
    player = tabs[rng.below(2)]
    player.press("r")
    expect best(player) == "Best: {most.get(slug) else 0} of 3 stars"
    drive(player, route)
    most[slug] = max(stars, most.get(slug) else 0)
    wait(100ms)
    for tab in tabs { expect best(tab) == "Best: {most[slug]} of 3 stars" }
  }
}

test "stars that can't be saved still show as the best" {
  tab = open_tab("/#town-1")
  tab.set_storage_full(true)
  drive(tab, "RRLSLL")
  tab.press("r")
  expect best(tab) == "Best: 2 of 3 stars"
}

test "the best stars fit beside a long name on a phone" {
  tab = open_on_phone("/#hamlet-1590")
  expect tab.texts(css("hgroup h2")) == ["Nether Drizzlethorpe"]
  (name, stars) = (tab.bounding_box(css("hgroup h2")), tab.bounding_box(css(".best")))
  expect fits_across_phone(tab, css("hgroup h2")) and fits_across_phone(tab, css(".best"))
  expect name.x + name.width <= stars.x
  expect name.y <= stars.y and stars.y + stars.height <= name.y + name.height
  expect not tab.overflows_horizontally(css("html"))
}

// A nearly full browser can have room for a route and none for its stars.
test "a saved win counts as the best, even if its stars weren't saved" {
  (route, stars) = each(
    ("right right left straight left left\n", 2),
    ("right\nright left left", 3),
    ("right right left straight left straight left left\n", 1),
    ("right right left\n", 1),
  )

  tab = open_blank_tab()
  tab.store(:local, "scores", `{"best":{"town-1":1}}`)
  tab.store(:local, "route/town-1", route)
  tab.visit("/#town-2")
  tab.visit("/#town-1")
  expect best(tab) == "Best: {stars} of 3 stars"
  expect tab.stored(:local, "scores") == "\{\"best\":\{\"town-1\":{stars}}}"
}

test "leaving town during a replay keeps the win, and takes no stars along" {
  tab = open_tab("/#town-1")
  tab.set_frame_rate(2)
  drive(tab, "RRLL")
  tab.click("Replay")
  wait(each(100ms, 4300ms))
  tab.visit("/#town-2")
  wait(5s)
  expect best(tab) == "Best: 0 of 3 stars"
  tab.back()
  expect best(tab) == "Best: 3 of 3 stars" and tab.is_visible("None shorter!")
}
