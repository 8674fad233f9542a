// The panel beside the map: what the satnav is saying, the controls and the list so far.
import icons { Icon }
import ./copying
import ./drivers { Driver }
import ./finish { Finish }
import ./game
import ./grid { Turn }
import ./narration
import ./ownership
import ./roster { Roster }

pub view Satnav() {
  <section class="satnav dashboard dark" aria-label="Satnav">
    <Display/>
    if game.is_won { <Finish/> } else { <Turns/> }
    <Tools/>
    if ownership.can_bring_back {
      <button class="bring-back" disabled={game.replay.running} on.click={game.bring_back()}>
        <Icon name={icons.history}/>
        "Bring back my route"
      </button>
    }
    <Directions/>
    <Roster/>
  </section>
}

view Display() {
  live message = if game.hint is some(hint) {
    narration.advice(hint)
  } else {
    narration.message(game.trip)
  }

  <div
    class="display readout {game.trip.outcome().name}"
    class.hinting={game.hint is not none}
    role="status"
  >
    <strong>{@message.headline}</strong>
    <p>{@message.detail}</p>
  </div>
}

view Turns() {
  <div class="turns">
    for turn in Turn.all {
      <button
        class.hinted={game.is_hinted(turn)}
        disabled={not game.can_give(turn)}
        on.click={game.give(turn)}
      >
        <Arrow turn={turn}/>
        {turn.label}
      </button>
    }
  </div>
}

view Tools() {
  <div class="tools">
    <button disabled={not game.can_rewind(0)} on.click={game.undo()}>
      <Icon name={icons.undo_2}/>
      "Undo"
    </button>
    <button disabled={not game.can_rewind(0)} on.click={game.rewind(0)}>
      <Icon name={icons.rotate_ccw}/>
      "Restart"
    </button>
    if game.trip.outcome() == :solved or game.replay.running {
      <button on.click={game.replay()}><Icon name={icons.play}/>"Replay"</button>
    } else {
      <button on.click={game.ask_for_hint()}><Icon name={icons.lightbulb}/>"Hint"</button>
    }
  </div>
}

view Arrow(turn: Turn) {
  match turn {
    :left => <Icon name={icons.corner_up_left}/>
    :straight => <Icon name={icons.arrow_up}/>
    :right => <Icon name={icons.corner_up_right}/>
  }
}

view Directions() {
  live count = game.trip.turns.size
  live taken_off = ownership.route.taken_off()

  <div class="directions">
    <header>
      <h3>
        if ownership.is_shared { "A shared route" } else { "Sent to everyone" }
      </h3>
      <span class="tally">"{@count} so far · par {game.trip.puzzle.par()}"</span>
      <button
        class="share"
        disabled={@count == 0 or game.replay.running}
        on.click={await copying.copy_route_link()}
      >
        <Icon name={icons.share_2}/>
        "Share route"
      </button>
    </header>
    if @count == 0 {
      <p class="nothing-yet">"Each turn that you take is read out in every car."</p>
    }
    <ol tabindex="-1" follow={@count}>
      for step, turn in game.trip.turns key step { <Direction step={step} turn={turn}/> }
    </ol>
    if @taken_off > 0 {
      <button class="put-back" on.click={game.put_back()}>
        <Icon name={icons.redo_2}/>
        "Put back {@taken_off.with_noun("direction", "directions")}"
      </button>
    }
  </div>
}

// Under the arrow is a light for each car, which is lit if that car drove.
view Direction(step: Int, turn: Turn) {
  live words = "{step + 1}. {turn.spoken} {narration.account(game.trip, step)}"

  <li>
    <button class="plain" aria-label={@words} data-tip={@words} on.click={game.rewind(step + 1)}>
      <Arrow turn={turn}/>
      <span class="lights">
        for index, reaction in narration.reactions(game.trip, step) key index {
          <i class={reaction.name} style.color={Driver.all[index].color}></i>
        }
      </span>
    </button>
  </li>
}
