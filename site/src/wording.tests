import ./helpers/layouts { little_echo, spot_at, street_at }

fn losses_of(make_edit: fn(edit Layout) fails Refusal) -> Text {
  var after = little_echo()
  make_edit(edit after)
  losses(little_echo(), after)
}

test "an edit tells of what it left no place for, and not of what it was asked to do" {
  expect losses_of(it => it.flood(spot_at("C2"))) == "Removed Bo and the street C2–C3."
  expect losses_of(it => it.close_street(street_at("D1-D2"))) == "Removed the red car."
  expect losses_of(it => it.resize(3, 3)) == "Removed the red car, Bo, 2 streets and 1 lake spot."
  expect losses_of(it => it.close_street(street_at("A1-B1"))) == ""
  expect losses_of(it => it.drain(spot_at("C3"))) == ""
  expect losses_of(it => it.turn_car(1)) == ""
  expect losses_of(it => it.resize(7, 5)) == ""
}

test "losing the picnic is told too" {
  var before = Layout.empty()
  before.place_picnic(spot_at("A4"))
  var after = copy before
  after.resize(5, 3)
  expect losses(before, after) == "Removed the picnic."
}

test "each part of the map has a name that says what's there" {
  labels = cells.all(little_echo()).map(cell => cell_label(little_echo(), cell))
  expect labels.size == 12 + 17 and labels[..3] == ["A1, land", "A1–B1, open", "A1–A2, open"]
  for label in ["B2, picnic", "D3, lake", "C1–D1, closed", "C2–D2, Bo, facing C2"] {
    expect labels.has(label)
  }
}

expect headline(:stranded(0)) == "The red car can't reach the picnic."
expect headline(:stranded(4)) == "Minty can't reach the picnic."
