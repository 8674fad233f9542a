import ./draft { Draft }
import ./helpers/layouts { jumbled, little_echo }
import ./helpers/trips { turns_of }
import ./planner { Scale }

// If this fails, routes that people have shared are lost.
test "a route is spelled as it always was" {
  link = Link { place: :on_tour(1), route: turns_of("RR") }
  expect link.slug() == "route-town-1-RR.393" and parse("route-town-1-RR.393") == link
  expect write_route([:left, :straight, :right]) == "LSR"
}

test "any route reads back, anywhere" (route: List<Turn>, scale: Scale, seed: u32, name: Text) {
  for place in [
    Place.on_tour(seed),
    places.parse("daily-2027-03-01") else panic("it didn't parse"),
    Place.made_up(scale, seed),
    Place.home_made(Draft { name: draft.name_from(name), layout: jumbled(seed) }),
  ] {
    expect parse(Link { place, route }.slug()) == Link { place, route }
    expect parse(place.slug()) == Link { place }
  }
}

test "a route's link that's cut short, or has one character changed, leads nowhere" {
  echo = Place.home_made(Draft { name: "Zoë's 🦆", layout: little_echo() })
  place = each(Place.on_tour(12), Place.made_up(:city, 77), echo)
  slug = Link { place, route: turns_of("RSRSLSSSSRRRLSS") }.slug()
  for at in 0..slug.size {
    expect parse(slug[..at]) is none
    for byte in 32..127 {
      if byte != slug[at] {
        expect parse("{slug[..at]}{Char(u8(byte))}{slug[at + 1..]}") is none
      }
    }
  }
}

fn parse_with_check(body: Str) -> Link? { parse("route-{spelling.with_check(body)}") }

test "a route's link with the right check number still has to be well made" {
  expect parse_with_check("town-1-RR") is not none
  for body in ["", "RR", "town-1", "town-1-", "town-1-rr", "town-1-RRX", "town-1-Rë", "moon-1-RR"] {
    expect parse_with_check(body) is none
  }
}

test "a link is followed only if all its directions can be given" {
  for (letters, outcome) in [("RR", trip.Outcome.underway), ("RL", :splashed), ("RRLL", :solved)] {
    (level, driven) = parse_with_check("town-1-{letters}")?.follow() else panic("it was refused")
    expect level.name == "Little Echo"
    expect driven.turns == turns_of(letters) and driven.outcome() == outcome
  }

  expect parse_with_check("town-3-S")?.follow()?.1.outcome() == trip.Outcome.left_behind
  for body in ["town-1-L", "town-1-RLR", "town-1-RRLLS", "town-3-SS", "town-13-R"] {
    expect parse_with_check(body) is some(link) and link.follow() is none
  }
}
