// The villagers mutter as the rumor passes, each at a pitch of their own.
import storage
import ./speaker { Speaker }
import ./villagers { Villager }

live choice = storage.slot("sound", true)
pub live is_on = @choice.value

pub fn toggle() { @choice.set(not @is_on) }

pub fn mutter(villager: Villager) {
  voice = if villager == :twins { 520.0 } else { 170.0 + 17.0 * F64(Int(villager) * 8 % 13) }
  play(List.filled_by(4, _ => voice * (1.0 + F64(Random.below(40)) / 100.0)), 0.07)
}

pub fn fanfare() { play([392.0, 523.25, 659.25, 783.99, 1046.5], 0.11) }

fn play(frequencies: [F64], beat: F64) {
  // No note is handed to a browser that would save it up for later.
  claim before Speaker.play(_, _) { last Speaker.is_allowed() returned true }

  if @is_on and Speaker.is_allowed() { Speaker.play(frequencies, beat) }
}
