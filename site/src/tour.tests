import ./grid { Turn }

test "the tour gets harder" {
  expect levels.map(it => it.puzzle.par()) == [4, 5, 7, 7, 8, 10, 12, 12, 15, 17, 19, 24]
  expect levels.map(it => it.puzzle.cars.size) == [2, 2, 2, 2, 3, 3, 3, 3, 4, 4, 5, 5]
}

test "in every town, the cars start apart and someone is beside the lake" {
  puzzle = levels[each(0..levels.size)].puzzle
  expect puzzle.cars.all(car => car.status == :driving)
  expect Set.of(puzzle.cars.map(car => car.spot)).size == puzzle.cars.size
  expect puzzle.cars.any(car => Turn.all.any(turn => puzzle.town.obey(car, turn).status == :afloat))
}
