import ./helpers/trips { turns_of }
import ./sketch

test "a link names the place that it was made for" (number: Int, scale: Scale, seed: u32) {
  for place in [Place.on_tour(number), Place.made_up(scale, seed)] {
    expect parse(place.slug()) == place
  }
}

test "a link that names no town opens none" {
  slug = each(
    "town",
    "town-0",
    "town-13",
    "town--9223372036854775808",
    "daily-2027-02-30",
    "city--1",
    "moon-4",
  )
  expect parse(slug)?.level() is none
}

test "each day has a town of its own" {
  today = parse("daily-2027-01-08") else panic("it didn't parse")
  expect today.slug() == "daily-2027-01-08" and today.level() is not none
  expect today.level()?.puzzle != parse("daily-2027-01-09")?.level()?.puzzle
}

test "every day of two years has a town, and no two are alike" {
  set_time_limit(2m)
  first = Date.of(2027, 1, 1) else panic("there's no such day")
  var seen = Set<Text>()
  for count in 0..731 {
    day = first.plus_days(count) else panic("there's no such day")
    puzzle = level_at("daily-{day}").puzzle
    streets = puzzle.town.streets.map(it => "{it.from.x} {it.from.y} {it.runs_east}").sorted()
    expect seen.add(streets.join(","))
  }
}

// Each of these takes the planner over 500 attempts.
test "an unlucky day or seed has a town too" {
  slug = each("daily-2031-02-26", "daily-2044-02-05", "village-1874")
  expect parse(slug)?.level() is not none
}

fn level_at(slug: Str) -> Level { parse(slug)?.level() else panic("there's no such town") }

// If either of the next two fails, links that people have shared now lead to other towns, and the
// stars that they've saved belong to other towns too.
test "an old link still leads to the same name and solution" {
  (slug, name, solution) = each(
    ("daily-2027-01-08", "New Wobbleton", "RLSLSLLLRRSS"),
    ("daily-2027-01-11", "Old Duckmere", "LLLRSRSLSLRRRRL"),
    ("daily-2027-02-01", "East Duckcombe", "SLRSLLLRLRLRSLRSR"),
    ("daily-2027-12-31", "East Dawdleford", "LSRSLSRSLRRLSLSLL"),
    ("daily-2028-02-29", "Nether Dawdlemere", "RLLRRLLRSRSL"),
    ("daily-0000-01-01", "Upper Amblecombe", "SRRLLLSLRLRLL"),
    ("daily-9999-12-31", "Lower Amblemere", "LSLSRSRRRLLSRRSL"),
    ("hamlet-0", "New Sconeton", "LSLSRRRLSLLR"),
    ("village-4294967295", "Great Dawdlecombe", "SRRRLSSSRLRSR"),
    ("city-5", "Little Duckmere", "LLRRSLLLRRSLLRSRSR"),
    ("city-999999", "Little Puddlethorpe", "SLRLSLRRLLLSLRSRLLR"),
  )

  level = level_at(slug)
  expect level.name == name and level.puzzle.solution == turns_of(solution)
}

test "an old link still leads to the same streets and cars" {
  (slug, drawing) = each(
    (
      "daily-2027-01-08",
      """
        ~ ~-+-P +<+
          | ^ | S |
        ~-+ +-+-+-+
          |   |
        ~ +-+ +<+-+
            | | | |
        ~-+-+ +-+-+
          | | | | |
        +-+ +-+ + +
        """,
    ),
    (
      "hamlet-7",
      """
        ~ +-+ + +
          N | | v
        ~-+ +-+-+
                |
        ~-+-P-+-+
        | ^ | | |
        +-+-+-+ +
        """,
    ),
    (
      "city-5",
      """
        +-+>+-~ ~ ~ +
        | | | |     |
        +-+-+-+ ~ ~-+
        ^   | | | | |
        +-+ P-+ +-+-+
        | |       |
        +>+ +-+ +-+ +
          | | N | | |
        +>+-+ +-+ +-+
        """,
    ),
  )

  (puzzle, drawn) = (level_at(slug).puzzle, sketch.read(drawing))
  expect puzzle.town == drawn.town
  expect puzzle.cars[0] == drawn.cars[0] and Set.of(puzzle.cars) == Set.of(drawn.cars)
}
