// The villagers mutter as the rumor passes, each at a pitch of their own.
import browser
import storage
import ./villagers { Villager }

// A browser allows sound only after a click or a key press, so this is made for the first note.
var audio: AudioContext? = none

live choice = storage.slot("sound", true)
pub live is_on = @choice.value

pub fn toggle() { @choice.set(not @is_on) }

pub fn mutter(villager: Villager) {
  voice = if villager == :twins { 520.0 } else { 170.0 + 17.0 * F64(Int(villager) * 8 % 13) }
  play(List.filled_by(4, _ => voice * (1.0 + F64(Random.below(40)) / 100.0)), 0.07)
}

pub fn fanfare() { play([392.0, 523.25, 659.25, 783.99, 1046.5], 0.11) }

// Each note lasts for `beat` seconds, and rings on a little under the next.
fn play(frequencies: [F64], beat: F64) {
  if not @is_on { return }
  if @audio is none and window.supports("AudioContext") { @audio = AudioContext() }
  context = @audio else return
  for i, frequency in frequencies {
    start = context.current_time + beat * F64(i)
    tone = OscillatorNode(context, frequency: frequency, type: :triangle)
    volume = GainNode(context)
    volume.gain.set_value_at_time(0.12, start)
    volume.gain.exponential_ramp_to_value_at_time(0.001, start + 2.0 * beat)
    tone.connect(volume)
    volume.connect(context.destination)
    tone.start(start)
    tone.stop(start + 2.0 * beat)
  }
}
