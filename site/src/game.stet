// The game that's being played. Every control changes it through the functions here.
import router
import storage
import ./narration
import ./voice
import ./geometry { Point }
import ./grid { Turn }
import ./hints { Hint }
import ./links { Link }
import ./places { Place }
import ./playhead { Playhead }
import ./routes { Route }
import ./scores { Scores, Stars, stars_for }
import ./tour { Level }
import ./tracing { Motion }
import ./trip { Trip }

pub var place = Place.on_tour(1)
pub var level = tour.levels[0]
pub var trip = Trip(tour.levels[0].puzzle)
pub var playhead = Playhead(Trip(tour.levels[0].puzzle))

// A hint shows until the next move.
pub var hint: Hint? = none

// The player's route, with whatever has been taken off its end since they last went a new way.
var drawn: List<Turn> = []
tested claim @trip.in_common_with(@drawn) == @trip.turns.size

// The directions that came in a link, until the player's first move.
var shared: List<Turn> = []
tested claim @shared.is_empty() or @shared == @drawn

pub live is_shared = not @shared.is_empty()

// A win that came in a link earns no stars. This lasts until the player steers to one of their own.
var is_shared_win = false

// The player's own route, if the browser refused to keep it. It waits here behind a shared route.
var unsaved: Route? = none

// The player's own route, once a move on a shared one has saved over it.
var overwritten: Route? = none
tested claim if @overwritten is some(own) { own.trip.puzzle == @level.puzzle and not @is_shared }

pub live offers_own_route = @overwritten is not none

// The link that leads back to what's open.
pub live link = Link { place: @place, route: @shared }

// How many directions can be put back. A replay puts them back by itself.
pub live taken_off = if replay.running { 0 } else { @drawn.size - @trip.turns.size }

live saved = storage.slot("scores", Scores {})
pub live best = @saved.value
pub live best_here = @best.stars(@place.save_key())

// What's shown and what's recorded both come from here.
fn earned_by(driven: Trip) -> Stars {
  if @is_shared_win { 0 } else { stars_for(driven) }
}

pub live earned = earned_by(@trip)

// The last car has come to rest in its bay.
pub live is_won = @trip.outcome() == :solved and @playhead.is_still()

// Opens a town at the route in its link, or if that's empty, at the player's own.
pub fn start(next_place: Place, next_level: Level, linked: Trip) {
  is_other_town = next_place.save_key() != @place.save_key()
  has_route = not linked.turns.is_empty()
  if is_other_town or has_route { @overwritten = none }
  if is_other_town or not has_route { @unsaved = none }

  @place = next_place
  @level = next_level
  replay.stop()
  own = routes.load(next_place, next_level.puzzle)
  jump_to(own.trip)
  @drawn = own.drawn
  @shared = []
  @is_shared_win = own.is_shared_win

  // The browser may have had room for a win and none for its stars.
  stars = earned_by(Trip.along(next_level.puzzle, @drawn))
  if stars > @best_here { record(stars) }
  if has_route { show_shared(linked) }
}

// Shows a link's route in the town that has just been started. The player's own stays saved.
fn show_shared(route: Trip) {
  jump_to(route)
  @drawn = route.turns
  @shared = route.turns
  @is_shared_win = route.outcome() == :solved
}

fn jump_to(next: Trip) {
  @trip = next
  @playhead = Playhead(@trip)
  @hint = none
}

// A replay is only for watching, so that a stray key or touch can't spoil the win.
live can_steer = not replay.running

pub fn can_give(turn: Turn) -> Bool { @can_steer and @trip.can_give(turn) }

pub fn give(turn: Turn) {
  if not @can_steer { return }
  var next = copy @trip
  if next.give(turn) { steer_to(next) }
}

// Going back also stops a replay, even where there's nothing to take off.
pub fn can_rewind(count: Int) -> Bool { count < @trip.turns.size or replay.running }

// Keeps only the first `count` directions.
pub fn rewind(count: Size) {
  if not can_rewind(count) { return }
  var next = copy @trip
  next.rewind(count)
  move_to(next)
}

pub fn undo() { rewind(max(@trip.turns.size - 1, 0)) }

pub fn put_back() { move_to(Trip.along(@level.puzzle, @drawn)) }

pub fn bring_back() {
  if replay.running { return }
  own = @overwritten.take() else return
  @drawn = own.drawn
  @is_shared_win = own.is_shared_win
  move_to(own.trip)
}

// Follows a piece of a stroke, and returns what that stroke has now last done.
pub fn trace(so_far: Motion, from: Point, to: Point) -> Motion {
  if not @can_steer { return so_far }
  var next = copy @trip, motion = so_far
  tracing.trace(edit next, edit motion, from, to)
  if next.turns != @trip.turns { steer_to(next) }
  motion
}

pub fn tap(point: Point) {
  if tracing.arrow_at(@trip, point) is some(turn) { give(turn) }
}

pub fn ask_for_hint() {
  if @trip.outcome() == :solved or replay.running { return }
  @hint = hints.next_move(@trip, hints.way_home(@trip))
}

pub fn is_hinted(turn: Turn) -> Bool { @hint is some(:go(hinted, _)) and hinted == turn }

// Plays the route again from the start, slowly enough to hear. Going back stops it.
pub action replay() {
  restart if running

  jump_to(Trip(@level.puzzle))
  for turn in copy @drawn {
    await sleep(1100ms)
    var next = copy @trip
    if not next.give(turn) { panic("the route was driven before") }
    show(next)
  }
}

pub fn skip_replay() {
  if not replay.running { return }
  replay.stop()
  jump_to(Trip.along(@level.puzzle, @drawn))
}

fn steer_to(next: Trip) {
  if next.outcome() == :solved { @is_shared_win = false }
  move_to(next)
}

// Only the player's own moves come here, so a replay leaves the whole win saved.
fn move_to(next: Trip) {
  replay.stop()
  if @is_shared { take_over_shared() }
  if next.in_common_with(@drawn) < next.turns.size { @drawn = next.turns }
  route = Route { trip: next, drawn: @drawn, is_shared_win: @is_shared_win }
  @unsaved = if routes.save(@place, route) { none } else { route }
  show(next)
}

fn take_over_shared() {
  // It's loaded afresh, since another tab may have driven on since the link was opened.
  own = @unsaved else routes.load(@place, @level.puzzle)
  if not own.drawn.is_empty() { @overwritten = own }

  // The route is now the player's, and a reload mustn't bring back the link's.
  @shared = []
  router.replace("#{@place.slug()}")
}

fn show(next: Trip) {
  voice.say(narration.remark(@trip, next))
  @trip = next
  @playhead.chase(next)
  @hint = none
  if @earned > 0 { record(@earned) }
}

fn record(stars: Stars) {
  save_key = @place.save_key()
  @saved.change(it => it.record(save_key, stars))
}

task animate {
  run while not @playhead.is_still()

  is_instant = Window.matches_media("(prefers-reduced-motion: reduce)")
  var last_frame = await Window.next_frame()
  loop {
    now = await Window.next_frame()
    @playhead.advance(if is_instant { 60.0 } else { (now - last_frame) / 1000.0 })
    last_frame = now
  }
}
