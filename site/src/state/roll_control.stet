// What a press of R or of the Roll button does. The button reads Skip while the cart rolls, and a
// press that was meant for Skip must never start a ride, since that would add to the score.
import ../rules/trials { Setup }
import ./game
import ./showing

const rest_at_flag = 500ms

// A wheel rests just after it has rolled up to the flag by itself.
type Phase = ready | rolling | resting
type Effect = roll | skip | nothing

table effect_of(now: Phase, began_too_soon: Bool) -> Effect {
  :rolling | _     => :skip
  :ready   | false => :roll
  _        | _     => :nothing
}

var resting: Setup? = none

live phase: Phase = if showing.is_rolling {
  :rolling
} else if @resting == game.setup {
  :resting
} else {
  :ready
}

// A button's click comes when its press ends, and by then Skip may have turned into Roll. So these
// are the presses that began too soon to roll. Each way is kept apart, since a press may be given
// up, and mustn't then swallow a click of the other kind.
pub type Way = pointer | key

var too_soon = Set<Way>()

pub action rest(take setup: Setup) {
  restart if running

  @resting = setup
  await sleep(rest_at_flag)
  @resting = none
}

pub fn press_shortcut(event: KeyEvent) {
  // A key that's held would roll and skip by turns, and each of those rides would count.
  if not event.repeat { act(began_too_soon: false) }
}

pub fn press_key(event: KeyEvent) {
  if event.key is " " | "Enter" and not event.repeat { begin(:key) }
}

pub fn begin(way: Way) {
  if @phase == :ready { forget(way) } else { @too_soon.add(way) }
}

pub fn forget(way: Way) { @too_soon.swap_remove(way) }

pub fn click(event: PointerEvent) {
  way: Way = if event.click_count == 0 { :key } else { :pointer }
  began_too_soon = @too_soon.has(way)
  forget(way)

  // The second half of a double click would land on Skip, and the ride would never be seen.
  if event.click_count <= 1 { act(began_too_soon) }
}

fn act(began_too_soon: Bool) {
  match effect_of(@phase, began_too_soon) {
    :roll => showing.roll()
    :skip => showing.skip()
    :nothing => {}
  }
}
