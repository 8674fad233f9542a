// Makes up towns. The same size and seed always give the same one, so a link can name it.
import random { Rng }
import ./grid { Heading, Spot, Street }
import ./puzzle { Puzzle }
import ./town { Car, Town }

// A town is kept only if its shortest solution has from `least` to `most` directions.
pub table Scale | width: Int | height: Int | cars: Int | least: Int | most: Int {
  hamlet        | 5          | 4           | 3         | 8          | 12
  village       | 6          | 5           | 4         | 12         | 17
  city          | 7          | 5           | 5         | 15         | 22
}

// About one attempt in 60 works, so no seed should come anywhere near this.
const most_attempts = 10_000

// It's quicker to try another town than to search a stubborn one to the end. But don't tune this:
// it decides which attempts are passed over, so with another number an old link could lead to a
// different town, where the stars and the route that were saved for it would be wrong.
const patience = 8000

pub fn plan(scale: Scale, seed: Int) -> Puzzle? {
  claim if result is some(puzzle) { scale.least <= puzzle.solution.size <= scale.most }
  claim if result is some(puzzle) { puzzle.cars.size == scale.cars }

  var rng = random.new(seed)
  for _ in 0..most_attempts {
    if attempt(edit rng, scale) is some(puzzle) { return puzzle }
  }

  none
}

fn attempt(edit rng: Rng, scale: Scale) -> Puzzle? {
  town = try lay_out(edit rng, scale.width, scale.height)
  cars = try place_cars(edit rng, town, scale.cars)
  puzzle = try Puzzle.solve(town, cars, patience: patience)
  if scale.least <= puzzle.par() <= scale.most { puzzle } else { none }
}

// Starts with every street that fits on the land, and then closes some.
fn lay_out(edit rng: Rng, width: Int, height: Int) -> Town? {
  spots = List.filled_by(width * height, index => Spot { x: index % width, y: index / width })
  lake = flood(edit rng, spots, spots.size / 6)
  land = spots.filter(spot => not lake.has(spot))
  var town = Town { width, height, streets: Set(), lake, picnic: try rng.choice(land) }
  for spot in land {
    for heading in Heading.all {
      if land.has(spot.next(heading)) { town.streets.add(spot.street(heading)) }
    }
  }

  var closable = town.streets.keys()
  rng.shuffle(edit closable)
  town.streets.extend(rng.sample(slipways(town, land), width - 2))
  if not is_well_built(town, land) { return none }
  close_streets(edit town, land, closable)
  town
}

// Closing streets is what makes the corners, loops and dead ends that gather cars.
fn close_streets(edit town: Town, land: [Spot], closable: [Street]) {
  enough = town.streets.size * 3 / 4
  for street in closable {
    if town.streets.size <= enough { return }
    town.streets.swap_remove(street)
    if not is_well_built(town, land) { town.streets.add(street) }
  }
}

// Grows a lake from one spot, a neighbor at a time.
fn flood(edit rng: Rng, spots: [Spot], size: Int) -> Set<Spot> {
  var lake = Set.of(rng.sample(spots, 1))
  while lake.size < size {
    spot = lake.key_at(rng.below(lake.size)).next(Heading.all[rng.below(4)])
    if spots.has(spot) { lake.add(spot) }
  }

  lake
}

// Every street that could run from a junction into the lake.
fn slipways(town: Town, land: [Spot]) -> List<Street> {
  land.filter(spot => spot != town.picnic).flat_map(spot => {
    Heading.all.filter(way => town.lake.has(spot.next(way))).map(way => spot.street(way))
  })
}

// All the land is joined up, and each junction looks like one.
fn is_well_built(town: Town, land: [Spot]) -> Bool {
  not land.any(spot => is_plain_road(town, spot))
    and land.count(spot => town.exits(spot).size == 1) <= 3
    and is_joined_up(town, land)
}

// Nobody would expect a car to stop for directions in the middle of a straight road.
fn is_plain_road(town: Town, spot: Spot) -> Bool {
  town.exits(spot) is [a, b] and a == b.reversed()
}

// Cars can't drive through the picnic or the lake, so the rest has to hold together without them.
fn is_joined_up(town: Town, land: [Spot]) -> Bool {
  start = land.first_where(spot => spot != town.picnic) else return false
  var reached = Set.of([start]), done = 0
  while done < reached.size {
    spot = copy reached.key_at(done)
    done += 1
    if spot == town.picnic or town.lake.has(spot) { continue }
    for heading in town.exits(spot) { reached.add(spot.next(heading)) }
  }

  land.all(spot => reached.has(spot))
}

// Each car starts on a street and at a junction of its own, and the last is beside the lake.
fn place_cars(edit rng: Rng, town: Town, count: Int) -> List<Car>? {
  var choices = starting_places(town), cars = List<Car>()
  while cars.size < count {
    wanted = choices.filter(car => cars.size > 0 or is_beside_lake(town, car))
    chosen = try rng.choice(wanted)
    choices.retain(car => car.spot != chosen.spot and street_of(car) != street_of(chosen))
    cars.insert(0, chosen)
  }

  cars
}

fn starting_places(town: Town) -> List<Car> {
  var cars = List<Car>()
  for street in town.streets {
    if town.lake.has(street.from) or town.lake.has(street.to()) { continue }
    if street.from == town.picnic or street.to() == town.picnic { continue }
    cars.push(Car { spot: street.to(), heading: street.heading() })
    cars.push(Car { spot: street.from, heading: street.heading().reversed() })
  }

  cars.filter(car => town.exits(car.spot).size > 1)
}

fn street_of(car: Car) -> Street { car.spot.street(car.heading.reversed()) }

fn is_beside_lake(town: Town, car: Car) -> Bool {
  town.exits(car.spot).any(heading => town.lake.has(car.spot.next(heading)))
}
