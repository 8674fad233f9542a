import ./grid { Turn }

test "every seed gives a town, with its cars on different streets and one beside the lake" {
  set_time_limit(120s)
  scale = each(Scale.hamlet, Scale.village, Scale.city)
  for seed in 0..25 {
    puzzle = plan(scale, seed) else panic("seed {seed} gave no town")
    (town, cars) = (puzzle.town, puzzle.cars)
    expect cars.size == scale.cars and cars.all(car => car.status == :driving)
    expect Set.of(cars.map(car => street_of(car))).size == cars.size
    expect cars.all(car => town.streets.has(street_of(car)))
    expect cars.any(car => Turn.all.any(turn => town.obey(car, turn).status == :afloat))
    for street in town.streets {
      expect street.from.x >= 0 and street.to().x < town.width
      expect street.from.y >= 0 and street.to().y < town.height
    }
  }
}

test "a seed always gives the same town, and another seed gives another" {
  expect plan(:hamlet, 7) == plan(:hamlet, 7)
  expect plan(:hamlet, 7) != plan(:hamlet, 8)
}
