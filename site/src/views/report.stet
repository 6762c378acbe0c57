// The Roll button, and what came of the ride.
import icons { Icon }
import ../state/game
import ../state/showing
import ../words
import ./roads { NextRoad }

pub view Report() {
  <footer class="report" data-longest={words.longest_verdict}>
    <RollButton/>
    <p id="verdict" role="status" class.win={showing.has_won}>
      {words.verdict(game.wheel, showing.playback)}
    </p>
    <Jolts/>
    if showing.playback is some(shown) and shown.has_arrived {
      <label class="replay">
        "Replay"
        <input
          type="range"
          min="0"
          max={shown.last_step()}
          value={shown.step()}
          on.input={showing.inspect(value)}
        />
      </label>
    }
    if game.attempt.is_won { <NextRoad/> }
  </footer>
}

view RollButton() {
  // A click comes when its press ends, and by then Skip may have turned into Roll. So each press
  // notes whether it began too soon to roll.
  var is_pointer_early = false
  var is_key_early = false

  fn click(event: PointerEvent) {
    is_early = if event.click_count == 0 {
      replace(edit @is_key_early, false)
    } else {
      replace(edit @is_pointer_early, false)
    }

    // The second half of a double click would land on Skip, and the ride would never be seen.
    if event.click_count > 1 { return }
    if is_early { showing.skip() } else { showing.roll_or_skip() }
  }

  <button
    class="roll primary"
    disabled={game.wheel.gap() > 0}
    on.pointerdown={@is_pointer_early = not showing.is_ready}
    on.keydown={
      if event.key is " " | "Enter" and not event.repeat { @is_key_early = not showing.is_ready }
    }
    on.blur={@is_key_early = false}
    on.click={click(event)}
  >
    if showing.is_rolling {
      <Icon name={icons.skip_forward}/>
      "Skip"
    } else {
      <Icon name={icons.play}/>
      "Roll"
    }
  </button>
}

view Jolts() {
  shown = showing.playback else return
  offered = shown.ride.offered_jolts()

  if not shown.has_arrived or offered.is_empty() { return }
  if shown.ride.listed_jolts().is_empty() {
    <button class="show-me small" on.click={showing.inspect(offered[0].peak)}>"Show me"</button>
    return
  }

  <div class="jolts" role="group" aria-label="Jolts">
    for at, jolt in offered key at {
      size = words.length(shown.ride.path[jolt.peak].height)
      <button
        id="jolt-{at}"
        class="plain {jolt.lurch.name}"
        aria-label="Jolt {at + 1}, a {jolt.lurch.name} of {size}"
        aria-pressed={shown.current_jolt() == at}
        on.click={showing.inspect(jolt.peak)}
        // The browser doesn't scroll to a button that's partly in sight.
        on.keyup={if event.key == "Tab" { Window.scroll_into_view("jolt-{at}") }}
      >
        <b>"{at + 1} {if jolt.lurch == :bump { "▲" } else { "▼" }}"</b>
        " {size}"
      </button>
    }
  </div>
}
