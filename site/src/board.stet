// The map, with everything that's on it.
import ./cars
import ./drivers { Driver }
import ./game
import ./geometry
import ./poses
import ./terrain { Terrain }

pub view Board() {
  live puzzle = game.trip.puzzle
  live corner = geometry.extent(@puzzle.town)

  <div class="board" style.--shape="{@corner.x / @corner.y}">
    <svg viewBox="0 0 {@corner.svg()}" role="img" aria-label="The town">
      <Terrain town={@puzzle.town}/>
      <cars.Bays puzzle={@puzzle}/>
      for index in reverse 0..@puzzle.cars.size {
        <cars.Sprite
          driver={Driver.all[index]}
          pose={poses.resting(@puzzle.town, game.trip.cars(), index)}
        />
      }
    </svg>
  </div>
}
