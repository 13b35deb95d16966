// Keeps the player's wins in the browser.
import json
import storage
import widgets/toasts
import ./challenge { Challenge }
import ./edition { Edition, every_tale }
import ./progress { Progress }
import ./salvage { readable_wins }

// This isn't a slot, since one that has failed to save stops taking in other tabs' wins. Players'
// wins are under this name, and the compiler won't notice if it changes.
const storage_key = "progress"
live _other_tabs = storage.watch(storage_key, on.outside_change: hear_other_tab())

// What the browser held when it was last read or written, and the wins that it has yet to take.
var saved = read_saved() else Progress {}
var unsaved = Progress {}
live known = @saved.with_wins_of(@unsaved)

pub fn has_won_village(edition: Edition) -> Bool { @known.has_won_village(edition) }

pub fn has_won_challenge(challenge: Challenge) -> Bool { @known.has_won_challenge(challenge) }

// A tick is only drawn, so this says it to a screen reader.
pub fn spoken_name(name: Str, is_won: Bool) -> Text {
  if is_won { "{name} (won)" } else { name }
}

pub fn first_unwon_tale() -> Edition? {
  every_tale().first_where(tale => not has_won_village(tale))
}

pub fn record_win(challenge: Challenge) {
  // A tab that was frozen hasn't heard what the others won.
  take_in_saved()
  @unsaved.add_win(challenge)
  save()
}

// A browser has no lock, so a tab that won may have saved its list over this one's.
fn hear_other_tab() {
  waiting = @unsaved.won.size
  take_in_saved()
  if @unsaved.won.size > waiting { save() }
}

// Wins that are missing from the browser's list have to be saved again. If there's no list at all,
// the player has cleared the site's data.
fn take_in_saved() {
  found = read_saved()
  if found is some(list) { @unsaved = @unsaved.with_wins_of(@saved.lacking_in(list)) }
  @saved = found else Progress {}
}

// The warning waits to be dismissed, and the next save takes it down, so that they never pile up.
action save() {
  restart if running

  if @known == @saved or Storage.set(:local, storage_key, json.encode(@known)) {
    @saved = @known
    @unsaved = Progress {}
  } else {
    warning = "Your win couldn't be saved on this device."
    _ = await toasts.show_with_button(warning, "OK", kind: :error, duration: 0s)
  }
}

fn read_saved() -> Progress? { readable_wins(try Storage.get(:local, storage_key)) }
