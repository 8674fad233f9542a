// Same Directions for Everyone: one route is drawn, and every car in town follows its turns.
import icons { Icon }
import widgets/shortcuts { Command }
import widgets/toasts
import widgets/tooltips
import ./voice
import ./board { Board }
import ./game
import ./grid { Turn }
import ./satnav { Satnav }
import ./atlas { Atlas }
import ./travel

with voice.Speaker = voice.BrowserSpeaker {}

type Control = steer(Turn) | undo | restart | hint

const commands: List<Command<Control>> = [
  Command { id: :steer(:left), label: "Turn left", keys: "left" },
  Command { id: :steer(:straight), label: "Go straight on", keys: "up" },
  Command { id: :steer(:right), label: "Turn right", keys: "right" },
  Command { id: :undo, label: "Undo", keys: "down" },
  Command { id: :undo, label: "Undo", keys: "backspace" },
  Command { id: :restart, label: "Restart", keys: "r" },
  Command { id: :hint, label: "Hint", keys: "h" },
]

var listener = shortcuts.Listener()

fn use(control: Control) {
  match control {
    :steer(turn) => game.give(turn)
    :undo => game.undo()
    :restart => game.rewind(0)
    :hint => game.ask_for_hint()
  }
}

view Page() {
  var shows_atlas = false

  <div
    class="page"
    on.keydown={if @listener.press(event, commands) is some(control) { use(control) }}
  >
    <header>
      <h1>"Same Directions " <span>"for Everyone"</span></h1>
      <button class="ghost" on.click={@shows_atlas = true}><Icon name={icons.map}/>"Towns"</button>
      <button class="ghost" aria-label="Voice" aria-pressed={voice.is_on} on.click={voice.toggle()}>
        if voice.is_on { <Icon name={icons.volume_2}/> } else { <Icon name={icons.volume_x}/> }
        <span class="wide-only">"Voice"</span>
      </button>
    </header>
    <main>
      <hgroup>
        <h2>{game.level.name}</h2>
        <p class="caption">{game.place.caption()}</p>
        <p class="advice">{game.level.advice}</p>
      </hgroup>
      <Board key={game.place.slug()}/>
      <Satnav/>
    </main>
    if @shows_atlas { <Atlas on.close={@shows_atlas = false}/> }
    <toasts.ToastList/>
    <tooltips.Tooltips/>
  </div>
}
