// What a link leads to: a town, and perhaps a route in it. Right and right again in Little Echo is
//
//     route-town-1-RR.393
//
// That's the town's own word, a letter for each direction, and a check number of those two.
// "route" comes first, so that a link that's cut short can't be taken for a town's.
import ./directions
import ./grid { Turn }
import ./places { Place }
import ./spelling
import ./tour { Level }
import ./town { Car, Town }
import ./trip { Trip }

part proofs/links

// A link to the town alone has no directions.
pub data Link { place: Place, route: List<Turn> = [] }

pub fn Link.slug(self) -> Text {
  if @route.is_empty() { return @place.slug() }
  body = "{@place.slug()}-{write_route(@route)}"
  "route-{spelling.with_check(body)}"
}

pub fn parse(slug: Str) -> Link? {
  word = slug.strip_prefix("route-") else return Link { place: try places.parse(slug) }
  body = try spelling.without_check(word)
  (town, some(letters)) = body.cut_last('-') else return none
  if letters.is_empty() { return none }
  Link { place: try places.parse(town), route: try read_route(letters) }
}

// A link leads back to the town and the directions that it was made for.
pub proof fn links_read_back(link: Link) {
  claim parse(link.slug()) == link

  places.links_read_back(link.place)
  if not link.route.is_empty() {
    fields_come_apart(link.place.slug(), write_route(link.route), link.slug())
  }
}

// A town's link still means that town alone, however it's spelled.
pub proof fn old_links_are_unchanged(slug: Str) {
  claim if places.parse(slug) is some(place) { parse(slug) == Link { place } }
}

// The town, with the route driven. Gives none if there's no town to play there, or if any of the
// directions can't be given.
pub fn Link.follow(self) -> (Level, Trip)? {
  claim if result is some((level, trip)) {
    @place.level() == level and trip.puzzle == level.puzzle and trip.turns == @route
  }

  claim if @route.is_empty() { (result is none) == (@place.level() is none) }

  // No route that a player has driven in that town is refused, and every car does as theirs did.
  claim every sent: Trip {
    if @place.level() is some(level) and sent.puzzle == level.puzzle and sent.turns == @route {
      result is some((_, seen)) and seen.journeys == sent.journeys
    }
  }

  level = try @place.level()
  trip = Trip.along(level.puzzle, @route)
  prove every sent: Trip {
    if sent.puzzle == level.puzzle and sent.turns == @route {
      trip.turns == sent.turns and trip.journeys == sent.journeys
    }
  } by {
    if sent.puzzle == level.puzzle and sent.turns == @route {
      trips_can_be_driven_again(sent, trip)
    }
  }

  if trip.turns.size < @route.size { return none }
  (level, trip)
}

table initial(turn: Turn) -> u8 {
  :left     => 'L'
  :straight => 'S'
  :right    => 'R'
}

fn write_route(route: [Turn]) -> Text {
  claim spells(result, route)

  var letters = ""
  for turn in route { letters.push(initial(turn)) }
  letters
}

fn read_route(letters: [u8]) -> List<Turn>? {
  claim every route: List<Turn> {
    if spells(letters, route) { result == some(route) }
  }

  var route = List<Turn>()
  for letter in letters {
    route.push(try Turn.all.first_where(it => initial(it) == letter))
  }

  route
}
