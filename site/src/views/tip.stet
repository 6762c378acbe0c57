// Asking the wheelwright, and the answer.
import icons { Icon }
import ../state/game
import ../state/wheelwright
import ../words

pub view TipRow() {
  <div class="tip-row">
    <button id="ask" class="small" disabled={not wheelwright.can_ask} on.click={ask()}>
      <Icon name={icons.hammer}/>"Ask the wheelwright"
    </button>
    // It's there even when it's empty, so that a screen reader hears it change.
    <p id="tip" role="status" tabindex="-1">
      if wheelwright.tip is some(tip) { {words.tip(game.wheel, tip)} }
    </p>
    if wheelwright.tip is some(tip) and tip != :sound {
      <button class="small primary" aria-describedby="tip" on.click={follow()}>"Do it"</button>
    }
  </div>
}

// The button disables itself, so the focus moves on to the tip. On a phone, that and the cards may
// be off the screen.
pub fn ask() {
  if not wheelwright.can_ask { return }
  wheelwright.ask()
  Window.scroll_into_view("axle")
  Window.focus("tip")
}

fn follow() {
  wheelwright.follow()
  Window.focus("ask")
}
