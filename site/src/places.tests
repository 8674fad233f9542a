test "a link names the place that it was made for" (number: Int, scale: Scale, seed: u32) {
  for place in [Place.on_tour(number), Place.made_up(scale, seed)] {
    expect parse(place.slug()) == place
  }
}

test "a link that names no town opens none" {
  slug = each(
    "town",
    "town-0",
    "town-13",
    "town--9223372036854775808",
    "daily-2027-02-30",
    "city--1",
    "moon-4",
  )
  expect parse(slug)?.level() is none
}

test "each day has a town of its own" {
  today = parse("daily-2027-01-08") else panic("it didn't parse")
  expect today.slug() == "daily-2027-01-08" and today.level() is not none
  expect today.level()?.puzzle != parse("daily-2027-01-09")?.level()?.puzzle
}

// If this fails, the planner has changed, and links that people have shared lead to other towns.
test "an old link still leads to the same town" {
  level = parse("city-5")?.level() else panic("there's no such town")
  expect level.name == "Little Duckmere" and level.puzzle.par() == 18
}
