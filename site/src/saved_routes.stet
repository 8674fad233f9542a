// Keeps the route that has been drawn in each town. Each has a key of its own, so tabs that are in
// different towns can't overwrite each other.
import widgets/toasts
import ./grid { Turn }
import ./places { Place }
import ./puzzle { Puzzle }
import ./route { Route }
import ./trip { Trip }

// A notice at every move would only be in the way, so there's one until the page is loaded again.
var has_warned = false

// The word is an old name for a shared win. Browsers have saved it, so it has to stay.
const shared_win_mark = "\nborrowed"

// The first line has the trip's directions, the second has those that can be put back, and a third
// marks a shared win. If the browser refuses, the player is told, and this returns false.
pub fn save(place: Place, route: Route) -> Bool {
  var text = "{written(route.trip.turns)}\n{written(route.drawn[route.trip.turns.size..])}"
  if route.is_shared_win { text.add(shared_win_mark) }
  is_saved = Storage.set(:local, key_of(place), text)
  if not is_saved and not @has_warned {
    @has_warned = true

    // It stays until it's dismissed, since a player who misses it gets no other.
    toasts.show("Your route couldn't be saved on this device.", kind: :warning, duration: 0s)
  }

  is_saved
}

// Saved text can be damaged, so its directions are given by the same rules as a player's.
pub fn load(place: Place, puzzle: Puzzle) -> Route {
  text = Storage.get(:local, key_of(place)) else ""
  whole = Route(Trip.along(puzzle, read(text)), is_shared_win: text.ends_with(shared_win_mark))
  whole.moved_to(Trip.along(puzzle, read(text.cut('\n').0)))
}

fn key_of(place: Place) -> Text { "route/{place.save_key()}" }

fn written(turns: [Turn]) -> Text { turns.map(turn => turn.name).join(" ") }

// Stops at the first word that isn't a direction.
fn read(text: Str) -> List<Turn> {
  var turns = List<Turn>()
  for word in text.words() { turns.push(Turn.from_name(word) else break) }
  turns
}
