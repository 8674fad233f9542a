// Writes a home-made town as one word, for a link or for storage, and reads it back. Little Echo is
//
//     4x3.B2.D2sC2w.332232301144-TGl0dGxlIEVjaG8.153
//
// That's its size, its picnic, its cars, its map, its name in base64 and a check number.
// - A car is the spot that it faces, and then n, e, s or w for the way that it faces.
// - The map has a digit for each spot, in reading order. It's the sum of 1 for a street to the
//   east, 2 for a street to the south and 4 for lake.
import codec
import ./draft { Draft, Name }
import ./grid { Heading, Spot, Street }
import ./layout { Height, Layout, Parts, Start, Width, is_lawful }

part proofs/spelling

pub fn write(draft: Draft) -> Text {
  with_check("{write_layout(draft.layout)}-{codec.base64_url(draft.name)}")
}

// Gives none if the word is damaged, or its town breaks a rule.
pub fn read(word: Str) -> Draft? {
  body = try without_check(word)
  (layout, some(name)) = body.cut('-') else return none
  bytes = try codec.from_base64_exact(name, codec.base64_url_safe)
  Draft { name: try Name.of(try bytes.utf8()), layout: try read_layout(layout) }
}

pub fn with_check(body: Str) -> Text { "{body}.{check_number(body)}" }

// Gives none unless the word ends in the right check number.
pub fn without_check(word: Str) -> Str? {
  (body, some(check)) = word.cut_last('.') else return none
  if check == "{check_number(body)}" { body } else { none }
}

pub proof fn checked_words_read_back(body: Str) { claim without_check(with_check(body)) == body }

// Without it, one mistyped character could open a town that nobody built.
fn check_number(body: Str) -> Int {
  var number = 0
  for byte in body.bytes { number = (number * 3 + Int(byte)) % 997 }
  number
}

// It's the same whatever order the town was built in.
pub fn write_layout(layout: Layout) -> Text {
  parts = layout.parts
  picnic = write_picnic(parts)
  "{parts.width}x{parts.height}.{picnic}.{write_cars(parts.cars)}.{write_map(parts)}"
}

fn read_layout(text: Str) -> Layout? {
  (width, some(after_width)) = text.cut('x') else return none
  (height, some(after_height)) = after_width.cut('.') else return none
  (picnic, some(after_picnic)) = after_height.cut('.') else return none
  (cars, some(map)) = after_picnic.cut('.') else return none
  read_fields(
    try Width.of(try width.to_int()),
    try Height.of(try height.to_int()),
    picnic,
    cars,
    map,
  )
}

fn read_fields(width: Width, height: Height, picnic: Str, cars: Str, map: Str) -> Layout? {
  var parts = try read_map(width, height, map)
  if not picnic.is_empty() {
    [letter, digit] = picnic.bytes else return none
    parts.picnic = read_spot(letter, digit)
  }

  parts.cars = try read_cars(cars)
  Layout.of(parts)
}

// As in "B2".
pub fn write_spot(spot: Spot) -> Text {
  require 0 <= spot.x < 7, 0 <= spot.y < 5

  var text = ""
  text.push('A' + u8(spot.x))
  text.push('1' + u8(spot.y))
  text
}

fn write_picnic(parts: Parts) -> Text {
  if parts.picnic is some(spot) { write_spot(spot) } else { "" }
}

fn read_spot(letter: u8, digit: u8) -> Spot { Spot { x: Int(letter) - 'A', y: Int(digit) - '1' } }

table initial(heading: Heading) -> u8 {
  :north => 'n'
  :east  => 'e'
  :south => 's'
  :west  => 'w'
}

fn write_cars(cars: [Start]) -> Text {
  proved require cars.size <= layout.most_cars
  proved require every car in cars { 0 <= car.ahead().x < 7 and 0 <= car.ahead().y < 5 }
  claim never panics
  claim spells_cars(result, cars) and is_field(result)

  var text = ""
  for car in cars {
    text.add(write_spot(car.ahead()))
    text.push(initial(car.heading()))
  }

  text
}

fn read_cars(text: [u8]) -> List<Start>? {
  claim every cars: List<Start> {
    if spells_cars(text, cars) { result == some(cars) }
  }

  if text.size % 3 != 0 { return none }
  var cars = List<Start>()
  for index in 0..text.size / 3 {
    invariant cars.size == index and spells_cars(text[..3 * index], cars)

    heading = try Heading.all.first_where(it => initial(it) == text[3 * index + 2])
    cars.push(Start.arriving(read_spot(text[3 * index], text[3 * index + 1]), heading))
  }

  cars
}

fn digit_at(parts: Parts, spot: Spot) -> u8 {
  east: u8 = if parts.streets.has(spot.street(:east)) { 1 } else { 0 }
  south: u8 = if parts.streets.has(spot.street(:south)) { 2 } else { 0 }
  lake: u8 = if parts.lake.has(spot) { 4 } else { 0 }
  '0' + east + south + lake
}

fn spot_number(index: Int, width: Width) -> Spot { Spot { x: index % width, y: index / width } }

fn write_map(parts: Parts) -> Text {
  claim never panics
  claim spells_map(result, parts) and is_field(result)

  var text = ""
  for index in 0..parts.width * parts.height {
    text.push(digit_at(parts, spot_number(index, parts.width)))
  }

  text
}

fn read_map(width: Width, height: Height, map: [u8]) -> Parts? {
  claim (result is not none)
    == (map.size == width * height and every it in map { '0' <= it <= '7' })
  claim if result is some(parts) { has_read(parts, width, height, map, map.size) }

  if map.size != width * height or map.any(digit => digit is not '0'..='7') { return none }
  var parts = Parts { width, height }
  for index, digit in map {
    invariant has_read(parts, width, height, map, index)

    spot = spot_number(index, width)
    if digit is '1' | '3' | '5' | '7' { parts.streets.add(spot.street(:east)) }
    if digit is '2' | '3' | '6' | '7' { parts.streets.add(spot.street(:south)) }
    if digit >= '4' { parts.lake.add(spot) }
  }

  parts
}
