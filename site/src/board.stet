// The map, with everything that's on it.
import ./cars
import ./game
import ./geometry
import ./terrain { Terrain }

pub view Board() {
  live puzzle = game.trip.puzzle
  live corner = geometry.extent(@puzzle.town)

  <div class="board" style.--shape="{@corner.x / @corner.y}">
    <svg viewBox="0 0 {@corner.svg()}" role="img" aria-label="The town">
      <Terrain town={@puzzle.town}/>
      <cars.Bays puzzle={@puzzle}/>
      <cars.Traffic trip={game.playhead.reel} time={game.playhead.time}/>
    </svg>
  </div>
}
