// The one way to make a sound. It's a port so that tests can hear what the page plays.
import browser

pub port Speaker {
  // A browser allows sound only after a click or a key press. Notes are lost until this is called.
  wake()
  play(frequency: F64, delay: F64, seconds: F64)
}

var audio: AudioContext? = none

pub data WebAudio {}

pub WebAudio is Speaker {
  fn wake(self) {
    if speaker.audio is none and window.supports("AudioContext") { speaker.audio = AudioContext() }
  }

  fn play(self, frequency: F64, delay: F64, seconds: F64) {
    context = speaker.audio else return
    start = context.current_time + delay
    tone = OscillatorNode(context, frequency: frequency, type: :triangle)
    volume = GainNode(context)
    volume.gain.set_value_at_time(0.2, start)
    volume.gain.exponential_ramp_to_value_at_time(0.001, start + seconds)
    tone.connect(volume)
    volume.connect(context.destination)
    tone.start(start)
    tone.stop(start + seconds)
  }
}
