// A thud for each jolt, and a chime for a win.
import storage
import ./speaker { Speaker }

live muted = storage.slot("muted", false)
pub live is_on = not @muted.value

pub fn toggle() { @muted.set(@is_on) }

pub fn wake() { Speaker.wake() }

pub fn thud() { play_note(frequency: 98.0, delay: 0.0, seconds: 0.25) }

pub fn chime() {
  for at, frequency in [523.25, 659.25, 783.99, 1046.5] {
    play_note(frequency: frequency, delay: F64(at) * 0.12, seconds: 1.0)
  }
}

fn play_note(frequency: F64, delay: F64, seconds: F64) {
  if not @is_on { return }
  Speaker.play(frequency, delay, seconds)
}
