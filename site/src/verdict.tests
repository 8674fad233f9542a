import random
import ./helpers/layouts { layout_of, little_echo, open_city, parts_of }
import ./helpers/plain_search { fewest_directions }
import ./places
import ./tour

fn par(layout: Layout) -> Int? {
  if judge(layout) is :ready(found) { found.par() } else { none }
}

test "the verdict is the first that applies" {
  streets = "A1-B1 B1-C1 B1-B2"
  cars = "A1>B1 C1>B1"
  for (parts, verdict) in [
    (parts_of(5, 4, ""), Verdict.no_picnic),
    (parts_of(5, 4, streets, cars: cars), Verdict.no_picnic),
    (parts_of(5, 4, streets, picnic: "B3", cars: "A1>B1"), Verdict.too_few_cars),
    (parts_of(5, 4, streets, picnic: "B3", cars: cars), Verdict.stranded(0)),
    (parts_of(5, 4, "{streets} B2-B3", picnic: "B3", cars: cars), Verdict.hopeless),
    (parts_of(5, 4, "{streets} E1-E2", picnic: "B2", cars: "A1>B1 E1>E2"), Verdict.stranded(1)),
  ] {
    expect judge(layout_of(parts)) == verdict
  }

  expect par(layout_of(parts_of(5, 4, "{streets} B2-B3 B2-C2", picnic: "B3", cars: cars))) == 4
}

test "a car that faces a dead end is swung round, and is copied as it was placed" {
  var echo = little_echo()
  echo.turn_car(0)
  expect echo.cars()[0].heading == :south and par(echo) == 5
  expect Layout.copy_of(echo.town(), echo.cars()) == echo
}

test "a town that's hard to solve is never called hopeless" {
  set_time_limit(1m)
  expect judge(open_city("A1>B1 B2>B3 C3>D3 E2>E1 A5>A4")) is :too_tangled | :ready(_)
  expect par(open_city("A1>B1 B2>B3")) == 11
}

test "a copy of a tour, daily or new town is ready, and is the same puzzle" {
  set_time_limit(2m)
  number = each(1..=12)
  for slug in [
    "town-{number}",
    "daily-2027-{number.zero_pad(2)}-08",
    "hamlet-{number}",
    "village-{number}",
    "city-{number}",
  ] {
    original = places.parse(slug)?.level()?.puzzle else panic("there's no {slug}")
    copied = Layout.copy_of(original.town, original.cars) else panic("{slug} breaks a rule")
    expect judge(copied) == :ready(original)
  }
}

expect Layout.copy_of(tour.levels[0].puzzle.town, tour.levels[0].puzzle.cars) == little_echo()

test "the verdict agrees with a plain search, in small towns built at random" {
  set_time_limit(1m)
  var kinds = [0, 0, 0]
  for seed in 0..300 {
    var rng = random.new(seed), built = layout_of(parts_of(4, 3, ""))
    spots = rng.sample(built.town().spots(), 12)
    built.place_picnic(spots[0])
    built.flood(spots[1])
    for spot in spots {
      for street in [spot.street(:east), spot.street(:south)] {
        if built.parts.has_room_for(street) and rng.chance(0.7) { built.open_street(street) }
      }
    }

    for street in rng.sample(built.parts.streets.keys(), 4) {
      if street.ends_at(spots[0]) or street.ends_at(spots[1]) { continue }
      built.place_car(layout.Start { street, faces_from: rng.chance(0.5) })
    }

    (town, cars) = (built.town(), built.cars())
    if cars.size < 2 { continue }
    if cars.find_where(car => fewest_directions(town, [car]) is none) is some(index) {
      expect judge(built) == :stranded(index)
      kinds[0] += 1
    } else if fewest_directions(town, cars) is some(fewest) {
      expect par(built) == fewest
      kinds[1] += 1
    } else {
      expect judge(built) == :hopeless
      kinds[2] += 1
    }
  }

  expect kinds.all(count => count >= 10)
}
