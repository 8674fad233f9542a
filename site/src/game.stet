// The game that's being played. Every control changes it through the functions here.
import storage
import ./geometry { Point }
import ./grid { Turn }
import ./hints { Hint }
import ./narration
import ./ownership
import ./places { Place }
import ./playhead { Playhead }
import ./route { Route }
import ./saved_routes
import ./scores { Scores, Stars }
import ./tour { Level }
import ./tracing { Motion }
import ./trip { Trip }
import ./voice

pub var place = Place.on_tour(1)
pub var level = tour.levels[0]
pub var playhead = Playhead(Trip(tour.levels[0].puzzle))
tested claim ownership.route.trip.puzzle == @level.puzzle

// A hint shows until the next move.
pub var hint: Hint? = none

// How far a replay has got. It drives a trip of its own, so it can't change the route.
var replayed: Trip? = none
tested claim (@replayed is not none) == replay.running

// The trip that's on show.
pub live trip = @replayed else ownership.route.trip

live saved = storage.slot("scores", Scores {})
pub live best = @saved.value
pub live best_here = @best.stars(@place.save_key())
pub live earned = ownership.route.stars_for(@trip)

// The last car has come to rest in its bay.
pub live is_won = @trip.outcome() == :solved and @playhead.is_still()

// Opens a town at the route in its link, or if that's empty, at the player's own.
pub fn start(next_place: Place, next_level: Level, linked: Trip) {
  if next_place.save_key() != @place.save_key() { ownership.leave_town() }
  @place = next_place
  @level = next_level
  own = saved_routes.load(next_place, next_level.puzzle)

  // The browser may have had room for a win and none for its stars.
  stars = own.stars_for(own.whole())
  if stars > @best_here { record(stars) }

  if linked.turns.is_empty() { ownership.open_own(own) } else { ownership.open_shared(linked) }
  stop_replay()
  put_cars_in_place()
}

// A replay is only for watching, so that a stray key or touch can't spoil the win.
live can_steer = not replay.running

pub fn can_give(turn: Turn) -> Bool { @can_steer and @trip.can_give(turn) }

pub fn give(turn: Turn) {
  if not @can_steer { return }
  var next = copy @trip
  if next.give(turn) { move_to(ownership.route.steered_to(next)) }
}

// Going back also stops a replay, even where there's nothing to take off.
pub fn can_rewind(count: Int) -> Bool { count < @trip.turns.size or replay.running }

// Keeps only the first `count` directions.
pub fn rewind(count: Size) {
  if not can_rewind(count) { return }
  var next = copy @trip
  next.rewind(count)
  move_to(ownership.route.moved_to(next))
}

pub fn undo() { rewind(max(@trip.turns.size - 1, 0)) }

pub fn put_back() { move_to(ownership.route.moved_to(ownership.route.whole())) }

pub fn bring_back() {
  if replay.running { return }
  move_to(ownership.take_overwritten() else return)
}

// Follows a piece of a stroke, and returns what that stroke has now last done.
pub fn trace(so_far: Motion, from: Point, to: Point) -> Motion {
  if not @can_steer { return so_far }
  var next = copy @trip, motion = so_far
  tracing.trace(edit next, edit motion, from, to)
  if next.turns != @trip.turns { move_to(ownership.route.steered_to(next)) }
  motion
}

pub fn tap(point: Point) {
  if tracing.arrow_at(@trip, point) is some(turn) { give(turn) }
}

pub fn ask_for_hint() {
  if @trip.outcome() == :solved or replay.running { return }
  @hint = hints.next_move(@trip, hints.way_home(@trip))
}

pub fn is_hinted(turn: Turn) -> Bool { @hint is some(:go(hinted, _)) and hinted == turn }

// Plays the route again from the start, slowly enough to hear. Going back stops it.
pub action replay() {
  restart if running

  @replayed = Trip(@level.puzzle)
  put_cars_in_place()
  for turn in copy ownership.route.drawn {
    await sleep(1100ms)
    var next = copy @trip
    if not next.give(turn) { panic("the route was driven before") }
    set_off_for(next)
    @replayed = next
  }

  @replayed = none
  record_any_win()
}

pub fn skip_replay() {
  if not replay.running { return }
  stop_replay()
  put_cars_in_place()
}

fn stop_replay() {
  replay.stop()
  @replayed = none
}

fn move_to(take next: Route) {
  set_off_for(next.trip)
  stop_replay()
  ownership.keep(@place, next)
  record_any_win()
}

// Has the cars drive to `next`, and the satnav say so. It's called while the old trip is on show.
fn set_off_for(next: Trip) {
  voice.say(narration.remark(@trip, next))
  @playhead.chase(next)
  @hint = none
}

// Draws the cars at the end of the trip that's on show, without driving there.
fn put_cars_in_place() {
  @playhead = Playhead(@trip)
  @hint = none
}

fn record_any_win() {
  if @earned > 0 { record(@earned) }
}

fn record(stars: Stars) {
  save_key = @place.save_key()
  @saved.change(it => it.record(save_key, stars))
}

task animate {
  run while not @playhead.is_still()

  is_instant = Window.matches_media("(prefers-reduced-motion: reduce)")
  var last_frame = await Window.next_frame()
  loop {
    now = await Window.next_frame()
    @playhead.advance(if is_instant { 60.0 } else { (now - last_frame) / 1000.0 })
    last_frame = now
  }
}
