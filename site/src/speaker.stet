// The browser's sound is behind a port, so that a test can hear what's played.
import browser

pub port Speaker {
  // A browser allows sound only after a click, a key press or the end of a touch. Until then it
  // saves up the notes, and later plays them all at once.
  is_allowed() -> Bool

  // Each note lasts for `beat` seconds, and rings on a little under the next.
  play(frequencies: [F64], beat: F64)
}

// This is made for the first note, since one that's made as the page loads would be suspended.
var audio: AudioContext? = none

pub data WebAudio {}

pub WebAudio is Speaker {
  fn is_allowed(self) -> Bool {
    not navigator.supports("userActivation") or navigator.user_activation.has_been_active
  }

  fn play(self, frequencies: [F64], beat: F64) {
    context = audio_context() else return
    for i, frequency in frequencies {
      start = context.current_time + beat * F64(i)
      tone = OscillatorNode(context, frequency: frequency, type: :triangle)
      volume = GainNode(context)
      volume.gain.set_value_at_time(0.12, start)
      volume.gain.exponential_ramp_to_value_at_time(0.001, start + 2.0 * beat)
      tone.connect(volume)
      volume.connect(context.destination)
      tone.start(start)
      tone.stop(start + 2.0 * beat)
    }
  }
}

fn audio_context() -> AudioContext? {
  if @audio is none and window.supports("AudioContext") { @audio = AudioContext() }
  @audio
}
