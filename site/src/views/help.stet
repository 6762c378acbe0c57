// How to play, and the keyboard shortcuts.
import widgets/dialog
import widgets/shortcuts { Command }
import ../state/game
import ../state/roll_control
import ./tip

pub type Shortcut = roll | ask | undo | redo

pub live commands = [
  Command { id: Shortcut.roll, label: "Roll, or skip to the finish", keys: "r" },
  Command { id: Shortcut.ask, label: "Ask the wheelwright", keys: "w" },
  Command { id: Shortcut.undo, label: "Undo", keys: "mod+z" },
  Command { id: Shortcut.redo, label: "Redo", keys: "mod+shift+z" },
]

pub fn run(shortcut: Shortcut, event: KeyEvent) {
  match shortcut {
    :roll => roll_control.press_shortcut(event)
    :ask => if not event.repeat { tip.ask() }
    :undo => game.undo_step()
    :redo => game.redo_step()
  }
}

pub view Help(on.close) {
  <dialog.Dialog class="help" aria-label="How to play" on.close={on.close()}>
    <h2>"How to play"</h2>
    <p>
      "A wheel rides level if it's long where the road is deep, and short where the road is high."
    </p>
    <ol>
      <li><b>"Fill the wheel. "</b>"Add wedges until they total exactly 360°. Some are spares."</li>
      <li>
        <b>"Order and flip them. "</b>
        "On the big wheel, click a wedge to flip it, and drag it round to move it or away to "
        "remove it. The first wedge starts at the arrow, and meets the road first. You can also "
        "drag a card along its row, or back to the pile."
      </li>
      <li><b>"Roll. "</b>"You win if the axle stays in the green band all the way to the flag."</li>
      <li>
        <b>"Read the jolts. "</b>
        "Red rim props the cart up, and blue rim falls short. Mend the wheel from its first wedge "
        "on, since one wrong wedge can put the rest out of step. Only the jolts that "
        "begin in the wheel's first turn are listed and numbered. Drag "
        <i>"Replay"</i>
        " to see the later ones."
      </li>
      <li>
        <b>"Stuck? Ask the wheelwright. "</b>
        "You get one tip about your wheel, and the cards that are right so far are ticked. "
        <i>"Do it"</i>
        " makes that change for you. Until a road is won, each tip counts in its score, whether or "
        "not you follow it. The chalk hint is free."
      </li>
    </ol>
    <shortcuts.Sheet commands={@commands}/>
    <footer><button class="primary" on.click={on.close()}>"Got it"</button></footer>
  </dialog.Dialog>
}
