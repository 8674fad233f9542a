// Lists the drivers, with the turns that each could take from their own seat.
import ./badge { Badge }
import ./drivers { Driver }
import ./game
import ./narration

pub view Roster() {
  live town = game.trip.puzzle.town

  <ul aria-label="Drivers">
    for index, car in game.trip.cars() key index {
      driver = Driver.all[index]
      <li class={car.status.name}>
        <Badge driver={driver}/>
        <b>{driver.title}</b>
        <span class="prospects">
          <span>{narration.prospects(@town, car)}</span>
          if narration.hazard(@town, car) is some(warning) { <span class="hazard">{warning}</span> }
        </span>
      </li>
    }
  </ul>
}
