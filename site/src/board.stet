// The map, with everything that's on it, and the pointer that traces a route over it.
import ./cars
import ./confetti { Confetti }
import ./game
import ./geometry { center }
import ./grid { Turn }
import ./scenery { Scenery }
import ./stroke { Stroke, on_map }
import ./terrain { Terrain }
import ./tracing { Motion }

pub view Board() {
  var stroke = Stroke()

  // What the stroke last did to the route.
  var motion = Motion.idle
  live puzzle = game.trip.puzzle
  live corner = geometry.extent(@puzzle.town)

  fn begin(event: PointerEvent) {
    point = on_map(event, @corner)
    if @stroke.begin(event, point) { @motion = game.trace(:idle, point, point) }
  }

  fn extend(event: PointerEvent) {
    point = on_map(event, @corner)
    if @stroke.extend(event, point) is some(from) { @motion = game.trace(@motion, from, point) }
  }

  // A stroke that has changed nothing and ends on an arrow counts as a tap on that arrow.
  fn end(event: PointerEvent) {
    if @stroke.end(event) and @motion == :idle { game.tap(on_map(event, @corner)) }
  }

  <div
    class="board map-frame"
    class.tracing={@stroke.is_down()}
    style.--shape="{@corner.x / @corner.y}"
  >
    <svg class="backdrop" viewBox="0 0 {@corner.svg()}" aria-hidden="true">
      <Terrain town={@puzzle.town}/>
      <Scenery town={@puzzle.town}/>
      <cars.Bays town={@puzzle.town} count={@puzzle.cars.size}/>
    </svg>
    <svg
      class="map"
      viewBox="0 0 {@corner.svg()}"
      role="img"
      aria-label="A map of {game.level.name}. The list of drivers says where each car can turn."
      on.pointerdown={begin(event)}
      on.pointermove={extend(event)}
      on.pointerup={end(event)}
      on.pointercancel={_ = @stroke.end(event)}
    >
      <cars.Trails trip={game.playhead.reel} time={game.playhead.time}/>
      for turn in Turn.all if game.can_give(turn) {
        <Signpost turn={turn}/>
      }
      <cars.Traffic trip={game.playhead.reel} time={game.playhead.time}/>
      if game.is_won {
        <Confetti from={center(@puzzle.town.picnic)} colors={@puzzle.cars.size}/>
      }
    </svg>
  </div>
}

// Rings a junction that the player's car can reach next, and points the way there. If that's in the
// lake, the ring has a warning sign in it, so that nobody has to go by its color.
view Signpost(turn: Turn) {
  live way = game.trip.lead().heading.after(turn)
  live place = center(game.trip.destination(turn))
  live is_wet = game.trip.puzzle.town.lake.has(game.trip.destination(turn))

  <g
    class="signpost"
    class.hinted={game.is_hinted(turn)}
    class.wet={@is_wet}
    data-turn={turn.name}
    transform="translate({@place.svg()}) rotate({geometry.angle_of(@way).to_fixed(1)})"
  >
    <circle r="17"/>
    <path d="M0 {geometry.block - tracing.arrow_distance - 7.0}l10 15l-10 -3l-10 3z"/>
    if @is_wet {
      <circle class="stripes" r="17"/>
      <text transform="rotate({(-geometry.angle_of(@way)).to_fixed(1)})">"!"</text>
    }
  </g>
}
