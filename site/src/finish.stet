// What the satnav shows in place of its arrows, once everyone has parked.
import icons { Icon }
import ./game
import ./scores
import ./stars { StarRow }
import ./travel

pub view Finish() {
  live stars = scores.stars_for(game.trip)

  <div class="finish">
    <div>
      <StarRow class="prize" stars={@stars}/>
      <p>
        if @stars == 3 { "None shorter!" } else { "It can be done in {game.trip.puzzle.par()}." }
      </p>
    </div>
    <button autofocus on.click={travel.go_onward()}>
      "Next town"
      <Icon name={icons.arrow_right}/>
    </button>
  </div>
}
