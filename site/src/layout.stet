// A home-made town without its name, the rules that it keeps, and the edits that can be made to it.
import ./grid { Heading, Spot, Street, Turn }
import ./town { Car, Town, nowhere }

pub type Width = Int where 3 <= it <= 7
pub type Height = Int where 3 <= it <= 5
pub const most_cars = 5

// A car as it was placed: on a street, and facing one end of it.
pub data Start { street: Street, faces_from: Bool = false }

// The car that has driven up to `spot`, going this way.
pub fn Start.arriving(spot: Spot, heading: Heading) -> Start {
  claim result.ahead() == spot and result.heading() == heading

  Start { street: spot.street(heading.reversed()), faces_from: heading is :north | :west }
}

pub fn Start.ahead(self) -> Spot {
  if @faces_from { @street.from } else { @street.to() }
}

pub fn Start.behind(self) -> Spot {
  if @faces_from { @street.to() } else { @street.from }
}

pub fn Start.heading(self) -> Heading {
  claim @behind().next(result) == @ahead()

  if @faces_from { @street.heading().reversed() } else { @street.heading() }
}

// What a layout is made of, before anything has checked it. The first car is the red one.
pub data Parts {
  width: Width,
  height: Height,
  streets: Set<Street> = Set(),
  lake: Set<Spot> = Set(),
  picnic: Spot? = none,
  cars: List<Start> = [],
}

pub fn Parts.has_spot(self, spot: Spot) -> Bool { 0 <= spot.x < @width and 0 <= spot.y < @height }

pub fn Parts.has_room_for(self, street: Street) -> Bool {
  @has_spot(street.from) and @has_spot(street.to())
}

pub fn Parts.is_under_water(self, street: Street) -> Bool {
  @lake.has(street.from) and @lake.has(street.to())
}

fn Parts.is_by_lake(self, street: Street) -> Bool {
  @lake.has(street.from) or @lake.has(street.to())
}

fn Parts.is_by_picnic(self, street: Street) -> Bool {
  @picnic is some(picnic) and street.ends_at(picnic)
}

// The rules of building.
pub spec fn is_lawful(parts: Parts) -> Bool {
  (every spot in parts.lake { parts.has_spot(spot) })
    and (every street in parts.streets {
      parts.has_spot(street.from)
        and parts.has_spot(street.to())
        and not (parts.lake.has(street.from) and parts.lake.has(street.to()))
    })
    and (if parts.picnic is some(spot) { parts.has_spot(spot) and not parts.lake.has(spot) })
    and parts.cars.size <= 5
    and (every car in parts.cars {
      parts.streets.has(car.street)
        and not parts.lake.has(car.street.from)
        and not parts.lake.has(car.street.to())
        and parts.picnic != some(car.street.from)
        and parts.picnic != some(car.street.to())
    })
    and every later in 0..parts.cars.size {
      every earlier in 0..later { parts.cars[earlier].street != parts.cars[later].street }
    }
}

pub type Layout { pub readonly parts: Parts }
  claim is_lawful(@parts)

pub fn Layout.empty() -> Layout { Layout { parts: Parts { width: 5, height: 4 } } }

pub fn Layout.of(parts: Parts) -> Layout? {
  claim (result is not none) == is_lawful(parts)
  claim if result is some(layout) { layout.parts == parts }

  if parts.lake.any(spot => not parts.has_spot(spot)) { return none }
  if parts.streets.any(it => not parts.has_room_for(it) or parts.is_under_water(it)) { return none }
  if parts.picnic is some(spot) and (not parts.has_spot(spot) or parts.lake.has(spot)) {
    return none
  }

  if parts.cars.size > most_cars { return none }
  for index, Start { street, .. } in parts.cars {
    if not parts.streets.has(street) or parts.is_by_lake(street) or parts.is_by_picnic(street) {
      return none
    }

    if parts.cars[..index].any(other => other.street == street) { return none }
  }

  Layout { parts }
}

// The layout that starts these cars in this town, or none if the workshop couldn't have built it.
pub fn Layout.copy_of(town: Town, cars: [Car]) -> Layout? {
  Layout.of(Parts {
    width: try Width.of(town.width),
    height: try Height.of(town.height),
    streets: town.streets,
    lake: town.lake,
    picnic: town.picnic,
    cars: cars.map(car => start_of(town, car)),
  })
}

// A car with no street behind it has been swung round by a dead end, and came by the one ahead.
fn start_of(town: Town, car: Car) -> Start {
  back = car.heading.reversed()
  Start.arriving(car.spot, if town.has_street(car.spot, back) { car.heading } else { back })
}

pub fn Layout.town(self) -> Town {
  claim (result.width, result.height) == (@parts.width, @parts.height)
  claim result.streets == @parts.streets and result.lake == @parts.lake
  claim if @parts.picnic is some(spot) { result.picnic == spot }

  Parts { width, height, streets, lake, picnic, .. } = @parts
  Town { width, height, streets, lake, picnic: picnic else nowhere }
}

// The cars as they wait for the first direction.
pub fn Layout.cars(self) -> List<Car> {
  claim result.size == @parts.cars.size
  claim every index, car in result {
    car.status == :driving and car.spot == @parts.cars[index].ahead()
  }

  // Each faces the way that it was placed, unless a dead end has swung it round.
  claim every index, car in result {
    way = @parts.cars[index].heading()
    has_way_on = any turn: Turn { @parts.streets.has(car.spot.street(way.after(turn))) }
    car.heading == if has_way_on { way } else { way.reversed() }
  }

  town = @town()
  @parts.cars.map(car => town.arrive(car.ahead(), car.heading()))
}

// Which car is on this street.
pub fn Layout.car_on(self, street: Street) -> Int? {
  @parts.cars.find_where(car => car.street == street)
}

pub type Refusal =
  | street_under_water
  | picnic_in_lake
  | picnic_by_car(index: Int)
  | flooding_picnic
  | car_without_street
  | car_by_lake
  | car_by_picnic
  | street_taken(index: Int)
  | too_many_cars

pub fn Layout.open_street(edit self, street: Street) {
  require @parts.has_room_for(street)
  spec before = old @parts
  claim fails == (before.lake.has(street.from) and before.lake.has(street.to()))
  claim if fails { identical(self, old self) } else { @parts.streets.has(street) }
  claim every other: Street {
    other == street or @parts.streets.has(other) == before.streets.has(other)
  }

  claim @parts == Parts { ..before, streets: @parts.streets }

  if @parts.is_under_water(street) { fail Refusal.street_under_water }
  @parts.streets.add(street)
}

pub fn Layout.close_street(edit self, street: Street) {
  spec before = old @parts
  claim every it: Street {
    @parts.streets.has(it) == (before.streets.has(it) and it != street)
  }

  claim @parts.cars == before.cars.filter(car => car.street != street)
  claim @parts == Parts { ..before, streets: @parts.streets, cars: @parts.cars }

  @parts.cars.retain(car => car.street != street)
  @parts.streets.swap_remove(street)
}

pub fn Layout.flood(edit self, spot: Spot) {
  require @parts.has_spot(spot)
  spec before = old @parts
  claim fails == (before.picnic == some(spot))
  claim if fails { identical(self, old self) }
  claim if succeeds {
    (every it: Spot { @parts.lake.has(it) == (before.lake.has(it) or it == spot) })
      and (every it: Street {
        @parts.streets.has(it) == (before.streets.has(it) and not @parts.is_under_water(it))
      })
      and @parts.cars == before.cars.filter(car => not car.street.ends_at(spot))
  }

  claim (@parts.width, @parts.height, @parts.picnic) == (before.width, before.height, before.picnic)

  if @parts.picnic == some(spot) { fail Refusal.flooding_picnic }
  @parts.lake.add(spot)
  @parts.streets = @parts.streets.filter(street => not @parts.is_under_water(street))
  @parts.cars.retain(car => not car.street.ends_at(spot))
}

pub fn Layout.drain(edit self, spot: Spot) {
  spec before = old @parts
  claim every it: Spot { @parts.lake.has(it) == (before.lake.has(it) and it != spot) }
  claim @parts == Parts { ..before, lake: @parts.lake }

  @parts.lake.swap_remove(spot)
}

pub fn Layout.place_picnic(edit self, spot: Spot) {
  require @parts.has_spot(spot)
  spec wanted = Parts { ..old @parts, picnic: spot }
  claim succeeds == is_lawful(wanted)
  claim if fails { identical(self, old self) } else { @parts == wanted }

  if @parts.lake.has(spot) { fail Refusal.picnic_in_lake }
  if @parts.cars.find_where(car => car.street.ends_at(spot)) is some(index) {
    fail Refusal.picnic_by_car(index)
  }

  @parts.picnic = spot
}

pub fn Layout.place_car(edit self, car: Start) {
  spec before = old @parts
  spec street = car.street
  claim succeeds
    == (before.streets.has(street)
      and not before.is_by_lake(street)
      and not before.is_by_picnic(street)
      and before.cars.size < 5
      and every other in before.cars { other.street != street })
  claim if fails { identical(self, old self) } else { @parts.cars == before.cars + [car] }
  claim @parts == Parts { ..before, cars: @parts.cars }

  if @parts.is_by_lake(car.street) { fail Refusal.car_by_lake }
  if @parts.is_by_picnic(car.street) { fail Refusal.car_by_picnic }
  if not @parts.streets.has(car.street) { fail Refusal.car_without_street }
  if @car_on(car.street) is some(index) { fail Refusal.street_taken(index) }
  if @parts.cars.size == most_cars { fail Refusal.too_many_cars }
  @parts.cars.push(car)
}

pub fn Layout.turn_car(edit self, index: Int) {
  require 0 <= index < @parts.cars.size
  spec before = old @parts
  claim @parts.cars[index].ahead() == before.cars[index].behind()
  claim @parts.cars[index].behind() == before.cars[index].ahead()
  claim @parts.cars == before.cars.with_item_at(index, @parts.cars[index])
  claim @parts == Parts { ..before, cars: @parts.cars }

  @parts.cars[index].faces_from = not @parts.cars[index].faces_from
}

pub fn Layout.remove_car(edit self, index: Int) {
  require 0 <= index < @parts.cars.size
  spec before = old @parts
  claim @parts.cars == before.cars.without(index)
  claim @parts == Parts { ..before, cars: @parts.cars }

  _ = @parts.cars.remove(index)
}

// The town grows and shrinks at its right and its bottom.
pub fn Layout.resize(edit self, width: Width, height: Height) {
  spec before = old @parts
  spec bounds = Parts { width, height }
  claim @parts.width == width and @parts.height == height
  claim every it: Street {
    @parts.streets.has(it) == (before.streets.has(it) and bounds.has_room_for(it))
  }

  claim every it: Spot {
    @parts.lake.has(it) == (before.lake.has(it) and bounds.has_spot(it))
  }

  claim every it: Spot {
    (@parts.picnic == some(it)) == (before.picnic == some(it) and bounds.has_spot(it))
  }

  claim @parts.cars == before.cars.filter(car => bounds.has_room_for(car.street))

  land = Parts { width, height }
  @parts = Parts {
    width,
    height,
    streets: @parts.streets.filter(street => land.has_room_for(street)),
    lake: @parts.lake.filter(spot => land.has_spot(spot)),
    picnic: if @parts.picnic is some(spot) and land.has_spot(spot) { spot } else { none },
    cars: @parts.cars.filter(car => land.has_room_for(car.street)),
  }
}
