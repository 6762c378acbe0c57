// The Roll button, and what came of the ride.
import icons { Icon }
import ../state/game
import ../state/trial
import ../words

pub view Report() {
  <footer class="report">
    <RollButton/>
    <div class="findings">
      <p id="verdict" role="status">{words.verdict(game.wheel, trial.playback)}</p>
    </div>
  </footer>
}

view RollButton() {
  <button class="roll primary" disabled={game.wheel.gap() > 0} on.click={press_roll(event)}>
    if trial.is_rolling {
      <Icon name={icons.skip_forward}/>
      "Skip"
    } else {
      <Icon name={icons.play}/>
      "Roll"
    }
  </button>
}

// The second half of a double click would land on Skip, and the ride would never be seen.
fn press_roll(event: PointerEvent) {
  if event.click_count > 1 { return }
  if trial.is_rolling { trial.skip_to_finish() } else { trial.roll() }
}
