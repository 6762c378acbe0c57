// A thud for each jolt, and a chime for a win.
import browser
import storage

live muted = storage.slot("muted", false)
pub live is_on = not @muted.value

// A browser allows sound only after a click or a key press, so this is made at the first roll.
var audio: AudioContext? = none

pub fn toggle() { @muted.set(@is_on) }

pub fn wake() {
  if @audio is none and window.supports("AudioContext") { @audio = AudioContext() }
}

pub fn thud() { play_note(frequency: 98.0, delay: 0.0, seconds: 0.25) }

pub fn chime() {
  for at, frequency in [523.25, 659.25, 783.99, 1046.5] {
    play_note(frequency: frequency, delay: F64(at) * 0.12, seconds: 1.0)
  }
}

fn play_note(frequency: F64, delay: F64, seconds: F64) {
  context = @audio else return
  if not @is_on { return }
  start = context.current_time + delay
  tone = OscillatorNode(context, frequency: frequency, type: :triangle)
  volume = GainNode(context)
  volume.gain.set_value_at_time(0.2, start)
  volume.gain.exponential_ramp_to_value_at_time(0.001, start + seconds)
  tone.connect(volume)
  volume.connect(context.destination)
  tone.start(start)
  tone.stop(start + seconds)
}
