import ./grid { Turn }

test "every seed gives a town, with its cars on different streets and one beside the lake" {
  set_time_limit(120s)
  scale = each(Scale.hamlet, Scale.village, Scale.city)
  for seed in 0..25 {
    puzzle = plan(scale, seed) else panic("seed {seed} gave no town")
    (town, cars) = (puzzle.town, puzzle.cars)
    expect cars.size == scale.cars and cars.all(car => car.status == :driving)
    expect Set.of(cars.map(car => street_of(car))).size == cars.size
    expect cars.all(car => town.streets.has(street_of(car)))
    expect cars.any(car => Turn.all.any(turn => town.obey(car, turn).status == :afloat))
    for street in town.streets {
      expect street.from.x >= 0 and street.to().x < town.width
      expect street.from.y >= 0 and street.to().y < town.height
    }
  }
}

test "a seed always gives the same town, and another seed gives another" {
  expect plan(:hamlet, 7) == plan(:hamlet, 7)
  expect plan(:hamlet, 7) != plan(:hamlet, 8)
}

// There are too many seeds to try, so this measures how often one attempt works. It then allows for
// the true rate being only half of that.
test "the odds are a million to one against any link having no town" {
  set_time_limit(120s)
  scale = each(Scale.all)
  var rng = random.new(0), successes = 0
  tries = 3000
  for _ in 0..tries {
    if attempt(edit rng, scale) is not none { successes += 1 }
  }

  chance = F64(successes) / F64(tries) / 2.0
  links_with_no_town = F64(u32.max_value()) * (1.0 - chance).pow(F64(most_attempts))
  expect links_with_no_town < 0.000001
}
