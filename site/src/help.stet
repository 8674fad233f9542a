// The dialog that explains the game.
import widgets/dialog { Dialog }
import widgets/shortcuts
import ./keys

pub view Help(on.close) {
  <Dialog class="help" aria-label="How to play" on.close={on.close()}>
    <h2 tabindex="-1" autofocus>"How to play"</h2>
    <p>
      "The town's satnav is broken, and sends everybody the same directions. "
      <strong>"Park every car at the picnic, with nobody afloat."</strong>
    </p>
    <ul>
      <li>
        "Drag from your red car along the streets, or tap a ringed junction. Drag back to undo."
      </li>
      <li>"Tap a direction in the list to go back to it. What that takes off can be put back."</li>
      <li>
        "Each white dot is a junction. Whatever you do at yours, the others try at theirs, by their own left and right."
      </li>
      <li>
        "A car that has no such turn waits for the next direction. That's how you gather them."
      </li>
      <li>"A dead end swings a car round, and a wooden slipway puts it in the lake."</li>
      <li>
        "A car that reaches the picnic stays there. The directions end when you do, so don't get there early."
      </li>
    </ul>
    <p>
      "Every town has been solved before you see it. Par is its shortest list, and wins three stars."
    </p>
    <p>"To set a friend a puzzle, choose “Build a town” in Towns."</p>
    <shortcuts.Sheet class="keys" commands={keys.commands}/>
    <footer><button class="primary" on.click={on.close()}>"Let's drive"</button></footer>
  </Dialog>
}
