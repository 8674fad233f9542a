import random
import test_tabs { css, open_blank_tab, open_tab, wait }
import ./helpers/game_steps { best, drive }
import ./helpers/phones { fits_across_phone, open_on_phone }

with test_tabs

test "a new town has its best stars beside its name, after Back and a reload too" {
  tab = open_tab("/#hamlet-7")
  drive(tab, "RRLLSLLSSSSLLRR")
  expect best(tab) == "Best: 1 of 3 stars"
  tab.visit("/#town-1")
  expect best(tab) == "Best: 0 of 3 stars"
  tab.back()
  expect best(tab) == "Best: 1 of 3 stars"
  tab.reload()
  expect best(tab) == "Best: 1 of 3 stars"
}

test "stars from an earlier visit show in every kind of town, and in no other" {
  tab = open_blank_tab()
  tab.store(:local, "scores", `{"best":{"town-1":2,"daily-2027-01-08":3,"hamlet-7":1}}`)
  for (slug, stars) in [
    ("town-1", 2),
    ("town-12", 0),
    ("daily-2027-01-08", 3),
    ("daily-2027-01-09", 0),
    ("hamlet-7", 1),
    ("village-7", 0),
  ] {
    tab.visit("/#{slug}")
    expect best(tab) == "Best: {stars} of 3 stars"
    expect tab.count(css(".best svg")) == 3 and tab.count(css(".best .won")) == stars
  }
}

const attempts = [
  ("town-1", "RRLSLSLL", 1), ("town-1", "RRLSLL", 2), ("town-1", "RRLL", 3), ("town-1", "RL", 0),
  ("town-2", "RRRSSSLLS", 1), ("town-2", "SRLSRLR", 2), ("hamlet-7", "RRLLSLRRS", 3),
]

test "a town's best is the most that's been won there, in any order and in either tab" {
  set_time_limit(3m)
  tabs = [open_tab("/"), open_tab("/")]
  for tab in tabs { tab.set_frame_rate(2) }
  var order = attempts.map(it => it), rng = random.new(each(0..3)), most = Map<Text, Int>()
  rng.shuffle(edit order)
  for (slug, route, stars) in order {
    for tab in tabs { tab.visit("/#{slug}") }
    player = tabs[rng.below(2)]
    player.press("r")
    expect best(player) == "Best: {most.get(slug) else 0} of 3 stars"
    drive(player, route)
    most[slug] = max(stars, most.get(slug) else 0)
    wait(100ms)
    for tab in tabs { expect best(tab) == "Best: {most[slug]} of 3 stars" }
  }
}

test "stars that can't be saved still show as the best" {
  tab = open_tab("/#town-1")
  tab.set_storage_full(true)
  drive(tab, "RRLSLL")
  tab.press("r")
  expect best(tab) == "Best: 2 of 3 stars"
}

test "the best stars fit beside a long name on a phone" {
  tab = open_on_phone("/#hamlet-1590")
  expect tab.texts(css("hgroup h2")) == ["Nether Drizzlethorpe"]
  (name, stars) = (tab.bounding_box(css("hgroup h2")), tab.bounding_box(css(".best")))
  expect fits_across_phone(tab, css("hgroup h2")) and fits_across_phone(tab, css(".best"))
  expect name.x + name.width <= stars.x
  expect name.y <= stars.y and stars.y + stars.height <= name.y + name.height
  expect not tab.overflows_horizontally(css("html"))
}

// A nearly full browser can have room for a route and none for its stars.
test "a saved win counts as the best, even if its stars weren't saved" {
  (route, stars) = each(
    ("right right left straight left left\n", 2),
    ("right\nright left left", 3),
    ("right right left straight left straight left left\n", 1),
    ("right right left\n", 1),
  )

  tab = open_blank_tab()
  tab.store(:local, "scores", `{"best":{"town-1":1}}`)
  tab.store(:local, "route/town-1", route)
  tab.visit("/#town-2")
  tab.visit("/#town-1")
  expect best(tab) == "Best: {stars} of 3 stars"
  expect tab.stored(:local, "scores") == "\{\"best\":\{\"town-1\":{stars}}}"
}

// The routes are the ones that places.tests pins. That runs as native code, so these also show that
// a browser makes the same towns.
test "stars are saved under the town that they were won in, and no other" {
  (slug, route, next_caption) = each(
    ("town-2", "RRRRL", "Town 3 of 12"),
    ("daily-2027-01-08", "RLSLSLLLRRSS", "A new village"),
    ("hamlet-7", "RRLLSLRRS", "A new hamlet"),
    ("village-4294967295", "SRRRLSSSRLRSR", "A new village"),
    ("city-5", "LLRRSLLLRRSLLRSRSR", "A new city"),
  )

  set_time_limit(2m)
  tab = open_tab("/#{slug}")
  tab.set_frame_rate(5)
  drive(tab, route)
  wait(2s)
  expect tab.stored(:local, "scores") == "\{\"best\":\{\"{slug}\":3}}"

  // Moving on takes no stars along.
  tab.click("Next town")
  expect tab.texts(css(".caption")) == [next_caption] and tab.address() != "/#{slug}"
  expect tab.stored(:local, "scores") == "\{\"best\":\{\"{slug}\":3}}"
}

test "a win saves the stars that it earned, beside those of earlier visits" {
  tab = open_blank_tab()
  tab.store(:local, "scores", `{"best":{"town-1":2,"town-12":3,"city-5":1}}`)
  tab.visit("/")
  drive(tab, "RRRSSSLLS")
  expect tab.stored(:local, "scores") == `{"best":{"town-1":2,"town-12":3,"city-5":1,"town-2":1}}`
  tab.click("Restart")
  drive(tab, "SRLSRLR")
  expect tab.stored(:local, "scores") == `{"best":{"town-1":2,"town-12":3,"city-5":1,"town-2":2}}`
}

test "the best score is kept, and the page opens at the first town that has none" {
  tab = open_tab("/")
  drive(tab, "RRLL")
  tab.click("Restart")
  drive(tab, "RRLSLSLL")
  tab.visit("/")
  expect tab.is_visible("Soggy Bottom")
  tab.click("Towns")
  expect tab.attribute(css("[aria-label*='Little Echo'] .stars"), "aria-label") == "3 of 3 stars"
  expect tab.attribute(css("[aria-label*='Soggy Bottom'] .stars"), "aria-label") == "0 of 3 stars"
}

test "two tabs keep each other's stars" {
  first = open_tab("/#town-1")
  second = open_tab("/#town-2")
  drive(first, "RRLL")
  drive(second, "RRRRL")
  wait(2s)
  first.click("Towns")
  expect first.count(css(".postcard [aria-label='3 of 3 stars']")) == 2
}

test "saved scores that make no sense don't stop the game" {
  tab = open_tab("/")
  tab.store(:local, "scores", each("nonsense", `{"best": {"town-1": 99}}`))
  tab.visit("/")
  drive(tab, "RRLL")
  wait(2s)
  expect tab.is_visible("None shorter!")
}
