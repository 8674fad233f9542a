// Same Directions for Everyone: one route is drawn, and every car in town follows its turns.
import ./cars
import ./drivers { Driver }
import ./geometry
import ./poses
import ./terrain { Terrain }
import ./tour

view Page() {
  puzzle = tour.levels[0].puzzle

  <main class="flow">
    <h1>"Same Directions for Everyone"</h1>
    <svg viewBox="0 0 {geometry.extent(puzzle.town).svg()}" role="img" aria-label="The town">
      <Terrain town={puzzle.town}/>
      <cars.Bays puzzle={puzzle}/>
      for index in 0..puzzle.cars.size {
        <cars.Sprite
          driver={Driver.all[index]}
          pose={poses.resting(puzzle.town, puzzle.cars, index)}
        />
      }
    </svg>
  </main>
}
