import ./helpers/layouts { car_at, layout_of, little_echo, parts_of, spot_at, street_at }

test "each placing that breaks a rule is refused for its own reason" {
  var echo = little_echo()
  expect echo.flood(spot_at("B2")) fails Refusal.flooding_picnic
  expect echo.open_street(street_at("C3-D3")) fails Refusal.street_under_water
  expect echo.place_car(car_at("B1>B2")) fails Refusal.car_by_picnic
  expect echo.place_car(car_at("C3>B3")) fails Refusal.car_by_lake
  expect echo.place_car(car_at("C1>D1")) fails Refusal.car_without_street
  expect echo.place_car(car_at("C2>D2")) fails Refusal.street_taken(1)
  expect echo.place_picnic(spot_at("D3")) fails Refusal.picnic_in_lake
  expect echo.place_picnic(spot_at("D1")) fails Refusal.picnic_by_car(0)
  expect echo == little_echo()
  for name in ["A1>B1", "C1>B1", "A1>A2"] { echo.place_car(car_at(name)) }
  expect echo.place_car(car_at("A2>A3")) fails Refusal.too_many_cars
}

test "a flood takes the cars beside it, and the streets that it covers" {
  var echo = little_echo()
  echo.flood(spot_at("C2"))
  expect echo.parts.cars == [car_at("D1>D2")]
  expect little_echo().parts.streets.difference(echo.parts.streets).keys() == [street_at("C2-C3")]
}

test "closing a street takes its car, and the later ones move up" {
  var echo = little_echo()
  echo.close_street(street_at("D1-D2"))
  expect echo.parts.cars == [car_at("D2>C2")]
}

test "shrinking takes whatever is past the new edge, and growing doesn't bring it back" {
  var wide = layout_of(
    parts_of(5, 4, "A1-B1 C1-D1 A3-A4", lake: "C3 E1", picnic: "B4", cars: "C1>D1 B1>A1 A4>A3")
  )

  wide.resize(3, 3)
  wide.resize(7, 5)
  expect wide.parts == parts_of(7, 5, "A1-B1", lake: "C3", cars: "B1>A1")
}

test "parts that break a rule make no layout" {
  streets = "A1-B1 B1-C1 A2-B2 B2-C2 A3-B3 B3-C3"
  expect Layout.of(parts_of(3, 3, streets, lake: "A1", picnic: "C3", cars: "B1>C1")) is not none
  for parts in [
    parts_of(3, 3, "C1-D1"),
    parts_of(3, 3, streets, lake: "A4"),
    parts_of(3, 3, streets, picnic: "D1"),
    parts_of(3, 3, streets, lake: "A1 B1"),
    parts_of(3, 3, streets, lake: "A1", picnic: "A1"),
    parts_of(3, 3, streets, cars: "A1>A2"),
    parts_of(3, 3, streets, lake: "A1", cars: "A1>B1"),
    parts_of(3, 3, streets, picnic: "A1", cars: "A1>B1"),
    parts_of(3, 3, streets, cars: "A1>B1 B1>C1 B1>A1"),
    parts_of(3, 3, streets, cars: streets),
  ] {
    expect Layout.of(parts) is none
  }
}
