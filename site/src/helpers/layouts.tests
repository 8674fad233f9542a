// Layouts for the tests of home-made towns. Spots and streets have the workshop's names.
import random
import ../grid { Heading, Spot, Street }
import ../layout { Height, Layout, Parts, Start, Width }

// Reads a name such as "B2".
pub fn spot_at(name: Str) -> Spot { Spot { x: Int(name[0] - 'A'), y: Int(name[1] - '1') } }

// Reads a car such as "A1>B1".
pub fn car_at(name: Str) -> Start {
  (behind, ahead) = (spot_at(name[..2]), spot_at(name[3..]))
  heading = Heading.all.first_where(it => behind.next(it) == ahead) else panic("that's no street")
  street = behind.street(heading)
  Start { street, faces_from: street.from == ahead }
}

// Reads a street such as "A1-B1".
pub fn street_at(name: Str) -> Street { car_at(name).street }

// Each list has spaces between its names.
pub fn parts_of(
  width: Width,
  height: Height,
  streets: Str,
  lake: Str = "",
  picnic: Str = "",
  cars: Str = "",
) -> Parts {
  Parts {
    width,
    height,
    streets: Set.of(streets.words().list().map(it => street_at(it))),
    lake: Set.of(lake.words().list().map(it => spot_at(it))),
    picnic: if picnic.is_empty() { none } else { spot_at(picnic) },
    cars: cars.words().list().map(it => car_at(it)),
  }
}

pub fn layout_of(parts: Parts) -> Layout { Layout.of(parts) else panic("that breaks a rule") }

pub fn little_echo() -> Layout {
  across = "A1-B1 B1-C1 A2-B2 C2-D2 A3-B3 B3-C3"
  down = "A1-A2 B1-B2 C1-C2 D1-D2 A2-A3 B2-B3 C2-C3"
  layout_of(parts_of(4, 3, "{across} {down}", lake: "C3 D3", picnic: "B2", cars: "D1>D2 D2>C2"))
}

// Has every street open, and the picnic in the far corner.
pub fn open_city(cars: Str) -> Layout {
  var parts = parts_of(7, 5, "", picnic: "G5", cars: cars)
  for spot in layout_of(parts_of(7, 5, "")).town().spots() {
    for street in [spot.street(:east), spot.street(:south)] {
      if parts.has_room_for(street) { parts.streets.add(street) }
    }
  }

  layout_of(parts)
}

// What comes of up to 300 edits at random, of which many are refused.
pub fn jumbled(seed: Int) -> Layout {
  var rng = random.new(seed), built = Layout.empty()
  for _ in 0..rng.below(300) {
    spot = rng.choice(built.town().spots()) else panic("the town has no spots")
    car = Start.arriving(spot, Heading.all[rng.below(4)])
    if not built.parts.has_room_for(car.street) { continue }
    {
      match rng.below(40) {
        0 => built.resize(3 + rng.below(5), 3 + rng.below(3))
        1 => built.place_picnic(spot)
        2 | 3 => built.flood(spot)
        4 => built.drain(spot)
        5 => built.close_street(car.street)
        6..=15 => built.place_car(car)
        else => built.open_street(car.street)
      }
    } catch _ {
      continue
    }
  }

  built
}
