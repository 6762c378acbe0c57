// The Roll button, and what came of the ride.
import icons { Icon }
import ../rules/ride { is_later }
import ../state/game
import ../state/roll_control
import ../state/showing
import ../words
import ./roads { NextRoad }

pub view Report() {
  <footer class="report" data-longest={words.longest_verdict}>
    <RollButton/>
    <p id="verdict" role="status" class.win={showing.has_won}>
      {words.verdict(game.wheel, showing.playback)}
    </p>
    <Jolts/>
    if showing.playback is some(shown) and shown.has_arrived {
      <label class="replay">
        "Replay"
        <input
          type="range"
          min="0"
          max={shown.last_step()}
          value={shown.step()}
          on.input={showing.inspect(value)}
        />
      </label>
    }
    if game.attempt.is_won { <NextRoad/> }
  </footer>
}

view RollButton() {
  <button
    class="roll primary"
    disabled={game.wheel.gap() > 0}
    on.pointerdown={roll_control.begin(:pointer)}
    on.keydown={roll_control.press_key(event)}
    on.blur={roll_control.forget(:key)}
    on.click={roll_control.click(event)}
  >
    if showing.is_rolling {
      <Icon name={icons.skip_forward}/>
      "Skip"
    } else {
      <Icon name={icons.play}/>
      "Roll"
    }
  </button>
}

view Jolts() {
  shown = showing.playback else return
  offered = shown.ride.offered_jolts()

  if not shown.has_arrived or offered.is_empty() { return }
  if offered is [only] and is_later(only) {
    <button class="show-me quiet small" on.click={showing.inspect(only.peak)}>"Show me"</button>
    return
  }

  <div class="jolts" role="group" aria-label="Jolts">
    for at, jolt in offered key at {
      size = words.length(shown.ride.path[jolt.peak].height)
      <button
        id="jolt-{at}"
        class="plain {jolt.lurch.name}"
        aria-label="Jolt {at + 1}, a {jolt.lurch.name} of {size}"
        aria-pressed={shown.current_jolt() == at}
        on.click={showing.inspect(jolt.peak)}
        // The browser doesn't scroll to a button that's partly in sight.
        on.keyup={if event.key == "Tab" { Window.scroll_into_view("jolt-{at}") }}
      >
        <b>"{at + 1} {if jolt.lurch == :bump { "▲" } else { "▼" }}"</b>
        " {size}"
      </button>
    }
  </div>
}
