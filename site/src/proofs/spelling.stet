part of spelling

// Why a word reads back as the town that it was written for. No field has a separator in it, so the
// word is cut where it was joined, and each field has only one reading.

spec fn is_field(text: [u8]) -> Bool {
  every byte in text { byte != '.' and byte != '-' }
}

spec fn spells_cars(text: [u8], cars: [Start]) -> Bool {
  text.size == 3 * cars.size and every index, car in cars {
    car.ahead() == read_spot(text[3 * index], text[3 * index + 1])
      and initial(car.heading()) == text[3 * index + 2]
  }
}

spec fn spells_map(text: [u8], parts: Parts) -> Bool {
  text.size == parts.width * parts.height
    and every at in 0..text.size { text[at] == digit_at(parts, spot_number(at, parts.width)) }
}

// A spot's digit, if it's among the first `count`, and otherwise one that stands for nothing.
spec fn digit_among(map: [u8], width: Width, count: Int, spot: Spot) -> u8 {
  at = spot.y * width + spot.x
  if 0 <= spot.x < width and 0 <= spot.y and at < count <= map.size { map[at] } else { '0' }
}

// The parts have just what the map's first `count` digits stand for.
spec fn has_read(parts: Parts, width: Width, height: Height, map: [u8], count: Int) -> Bool {
  parts.width == width
    and parts.height == height
    and parts.picnic is none
    and (every spot: Spot {
      parts.lake.has(spot) == (digit_among(map, width, count, spot) >= '4')
    })
    and every street: Street {
      digit = digit_among(map, width, count, street.from)
      parts.streets.has(street)
        == if street.runs_east {
          digit is '1' | '3' | '5' | '7'
        } else {
          digit is '2' | '3' | '6' | '7'
        }
    }
}

proof fn maps_read_back(parts: Parts) {
  require is_lawful(parts)

  spec found = read_map(parts.width, parts.height, write_map(parts))
  claim found is some(it) and it.streets == parts.streets and it.lake == parts.lake
}

proof fn fields_read_back(layout: Layout) {
  spec parts = layout.parts
  claim read_fields(
    parts.width,
    parts.height,
    write_picnic(parts),
    write_cars(parts.cars),
    write_map(parts),
  ) == some(layout)

  maps_read_back(parts)
  if read_map(parts.width, parts.height, write_map(parts)) is some(found) {
    spec whole = Parts { ..found, picnic: parts.picnic, cars: parts.cars }
    order_makes_no_difference(whole, layout)
  }
}

// Sets that are equal may have been built in different orders.
proof fn order_makes_no_difference(parts: Parts, layout: Layout) {
  require parts == layout.parts
  claim Layout.of(parts) == some(layout)

  prove is_lawful(parts)
}

proof fn fields_come_apart(
  width: Width,
  height: Height,
  picnic: Str,
  cars: Str,
  map: Str,
  text: Str,
) {
  require is_field(picnic), is_field(cars), text == "{width}x{height}.{picnic}.{cars}.{map}"
  claim read_layout(text) == read_fields(width, height, picnic, cars, map)

  spec after_picnic = cars.bytes + ['.'] + map.bytes
  spec after_height = picnic.bytes + ['.'] + after_picnic
  spec after_width = signed_decimal(height) + ['.'] + after_height

  // There's a step for each of the four cuts, though the prover could find the first by itself.
  cut_join(signed_decimal(width), 'x', after_width)
  cut_join(signed_decimal(height), '.', after_height)
  cut_join(picnic, '.', after_picnic)
  cut_join(cars, '.', map)
}

pub proof fn layouts_read_back(layout: Layout) {
  claim read_layout(write_layout(layout)) == some(layout)
  claim not write_layout(layout).has('-')

  spec parts = layout.parts
  fields_come_apart(
    parts.width,
    parts.height,
    write_picnic(parts),
    write_cars(parts.cars),
    write_map(parts),
    write_layout(layout),
  )
  fields_read_back(layout)
}

pub proof fn drafts_read_back(draft: Draft) {
  claim read(write(draft)) == some(draft)

  layouts_read_back(draft.layout)
  codec.base64_round_trip(draft.name, codec.base64_url_safe)
}
