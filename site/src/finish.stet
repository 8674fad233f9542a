// What the satnav shows in place of its arrows, once everyone has parked.
import icons { Icon }
import ./game
import ./scores
import ./stars { StarRow }
import ./travel

pub view Finish() {
  live is_shortest = scores.stars_for(game.trip) == 3

  <div class="finish">
    <div>
      if game.earned > 0 {
        <StarRow class="prize" stars={game.earned}/>
      } else {
        <p class="unearned">"A shared win earns no stars."</p>
      }
      <p>
        if @is_shortest { "None shorter!" } else { "It can be done in {game.trip.puzzle.par()}." }
      </p>
    </div>
    <button autofocus on.click={travel.go_onward()}>
      "Next town"
      <Icon name={icons.arrow_right}/>
    </button>
  </div>
}
