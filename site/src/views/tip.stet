// Asking the wheelwright, and the answer.
import browser
import icons { Icon }
import ../state/game
import ../state/wheelwright
import ../words

pub view TipRow() {
  var had_the_first_click = false

  // Either button can move a card under the pointer. Stet drops the rest of a double tap for half
  // a second, but on a slow phone a tip can take longer than that.
  fn drop_repeat(event: browser.PointerEvent) {
    if event.detail <= 1 {
      @had_the_first_click = false
    } else if @had_the_first_click {
      event.stop_propagation()
    }
  }

  <div
    class="tip-row"
    data-longest={words.longest_tip}
    on.mount={window.on_click(click => drop_repeat(click), capture: true)}
    on.click={@had_the_first_click = true}
  >
    <button id="ask" class="quiet small" disabled={not wheelwright.can_ask} on.click={ask()}>
      <Icon name={icons.hammer}/>"Ask the wheelwright"
    </button>
    // It's there even when it's empty, so that a screen reader hears it change.
    <p id="tip" role="status" tabindex="-1">
      if wheelwright.tip is some(tip) { {words.tip(game.wheel, tip)} }
    </p>
    if wheelwright.tip is some(tip) and tip != :sound {
      <button class="small primary" aria-describedby="tip" on.click={follow()}>"Do it"</button>
    }
  </div>
}

// The button disables itself, so the focus moves on to the tip. On a phone, that and the cards may
// be off the screen.
pub fn ask() {
  if not wheelwright.can_ask { return }
  wheelwright.ask()
  Window.scroll_into_view("axle")
  Window.focus("tip")
}

fn follow() {
  wheelwright.follow()
  Window.focus("ask")
}
