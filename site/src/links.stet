// What a link leads to: a town, and perhaps a route in it. Right and right again in Little Echo is
//
//     route-town-1-RR.393
//
// That's the town's own word, a letter for each direction, and a check number of those two.
// "route" comes first, so that a link that's cut short can't be taken for a town's.
import ./grid { Turn }
import ./places { Place }
import ./spelling
import ./tour { Level }
import ./trip { Trip }

// A link to the town alone has no directions.
pub data Link { place: Place, route: List<Turn> = [] }

pub fn Link.slug(self) -> Text {
  if @route.is_empty() { return @place.slug() }
  body = "{@place.slug()}-{write_route(@route)}"
  "route-{spelling.with_check(body)}"
}

pub fn parse(slug: Str) -> Link? {
  word = slug.strip_prefix("route-") else return Link { place: try places.parse(slug) }
  body = try spelling.without_check(word)
  (town, some(letters)) = body.cut_last('-') else return none
  if letters.is_empty() { return none }
  Link { place: try places.parse(town), route: try read_route(letters) }
}

// The town, with the route driven. Gives none if there's no town to play there, or if any of the
// directions can't be given.
pub fn Link.follow(self) -> (Level, Trip)? {
  level = try @place.level()
  trip = Trip.along(level.puzzle, @route)
  if trip.turns.size < @route.size { return none }
  (level, trip)
}

table initial(turn: Turn) -> u8 {
  :left     => 'L'
  :straight => 'S'
  :right    => 'R'
}

fn write_route(route: [Turn]) -> Text {
  var letters = ""
  for turn in route { letters.push(initial(turn)) }
  letters
}

fn read_route(letters: [u8]) -> List<Turn>? {
  var route = List<Turn>()
  for letter in letters {
    route.push(try Turn.all.first_where(it => initial(it) == letter))
  }

  route
}
