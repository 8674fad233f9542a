// Same Directions for Everyone: one route is drawn, and every car in town follows its turns.
import widgets/shortcuts { Command }
import widgets/tooltips
import ./board { Board }
import ./game
import ./grid { Turn }
import ./satnav { Satnav }
import ./tour

type Control = steer(Turn) | undo | restart

const commands: List<Command<Control>> = [
  Command { id: :steer(:left), label: "Turn left", keys: "left" },
  Command { id: :steer(:straight), label: "Go straight on", keys: "up" },
  Command { id: :steer(:right), label: "Turn right", keys: "right" },
  Command { id: :undo, label: "Undo", keys: "down" },
  Command { id: :undo, label: "Undo", keys: "backspace" },
  Command { id: :restart, label: "Restart", keys: "r" },
]

var listener = shortcuts.Listener()

fn use(control: Control) {
  match control {
    :steer(turn) => game.give(turn)
    :undo => game.undo()
    :restart => game.rewind(0)
  }
}

view Page() {
  <div
    class="page"
    on.keydown={if @listener.press(event, commands) is some(control) { use(control) }}
  >
    <header>
      <h1>"Same Directions " <span>"for Everyone"</span></h1>
    </header>
    <main>
      <hgroup>
        <h2>{tour.levels[0].name}</h2>
        <p>{tour.levels[0].advice}</p>
      </hgroup>
      <Board/>
      <Satnav/>
    </main>
    <tooltips.Tooltips/>
  </div>
}
