import ./tour

test "nothing stands on a street or in the lake" {
  town = tour.levels[each(0..tour.levels.size)].puzzle.town
  on_land = features(town).filter(feature => feature.kind is :house | :tree | :flowers)
  expect on_land.size > 10
  for feature in on_land {
    expect town.lake.all(spot => center(spot).distance(feature.point) > 60.0 + feature.kind.room)
    for street in town.streets {
      for tenth in 0..=10 {
        on_street = center(street.from).mix(center(street.to()), F64(tenth) / 10.0)
        expect on_street.distance(feature.point) > 19.0 + feature.kind.room
      }
    }
  }
}
