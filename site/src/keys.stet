// The keyboard. The arrows steer as the driver would, and not by the compass.
import widgets/shortcuts { Command }
import ./game
import ./grid { Turn }

pub type Control = steer(Turn) | undo | restart | hint

pub const commands: List<Command<Control>> = [
  Command { id: :steer(:left), label: "Turn left", keys: "left" },
  Command { id: :steer(:straight), label: "Go straight on", keys: "up" },
  Command { id: :steer(:right), label: "Turn right", keys: "right" },
  Command { id: :undo, label: "Undo", keys: "down" },
  Command { id: :undo, label: "Undo", keys: "backspace" },
  Command { id: :restart, label: "Restart", keys: "r" },
  Command { id: :hint, label: "Hint", keys: "h" },
]

var listener = shortcuts.Listener()

pub fn press(event: KeyEvent) {
  control = @listener.press(event, commands) else return
  match control {
    :steer(turn) => game.give(turn)
    :undo => game.undo()
    :restart => game.rewind(0)
    :hint => game.ask_for_hint()
  }
}
