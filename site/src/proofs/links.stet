part of links

// Why a route's link reads back, and can be followed. No direction is written with a hyphen, so the
// link is cut where it was joined.

spec fn spells(letters: [u8], route: [Turn]) -> Bool {
  letters.size == route.size and every index, turn in route { letters[index] == initial(turn) }
}

proof fn fields_come_apart(town: Str, letters: Str, slug: Str) {
  require not letters.is_empty(), not letters.has('-')
  require slug == "route-{spelling.with_check("{town}-{letters}")}"
  claim if places.parse(town) is some(place) and read_route(letters) is some(route) {
    parse(slug) == Link { place, route }
  }

  spelling.checked_words_read_back("{town}-{letters}")
}

// A trip that keeps to another's directions for as long as it can gets to the end of them.
proof fn trips_can_be_driven_again(sent: Trip, again: Trip) {
  spec (puzzle, given) = (sent.puzzle, again.turns.size)

  require again.puzzle == puzzle, given <= sent.turns.size, again.turns == sent.turns[..given]
  require given == sent.turns.size or not again.can_give(sent.turns[given])

  claim again.turns == sent.turns and again.journeys == sent.journeys

  // Its cars are where the other's were, so it can give whatever direction that gave next.
  prove every car in puzzle.cars {
    directions.after(again.puzzle.town, car, again.turns)
      == directions.after(sent.puzzle.town, car, sent.turns[..given])
  } by {
    same_town_same_stop(again.puzzle.town, sent.puzzle.town, car, again.turns)
  }

  prove if given < sent.turns.size { again.can_give(sent.turns[given]) }
}

// Towns that are equal may have been built in different orders.
proof fn same_town_same_stop(one: Town, other: Town, car: Car, turns: [Turn]) {
  require one == other
  claim directions.after(one, car, turns) == directions.after(other, car, turns)

  if turns.size > 0 {
    same_town_same_stop(one, other, car, turns[..turns.size - 1])
  }
}
