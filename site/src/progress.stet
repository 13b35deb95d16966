// What the browser remembers between visits.
import json { Json }
import storage
import widgets/toasts
import ./challenge { Challenge }
import ./edition { Edition, every_tale }

data Progress { won: List<Text> = [] }
Progress is Json { is_saved = true }

fn Progress.has_won(self, edition: Edition) -> Bool { @won.has(edition.id()) }

fn Progress.has_met(self, challenge: Challenge) -> Bool { @won.has(challenge.id()) }

fn Progress.add_win(edit self, challenge: Challenge) {
  // Every kind of village is recorded, no earlier win is lost, and no other village gains one. A
  // dare's win counts for no village.
  claim every other: Edition {
    @has_won(other)
      == (old @has_won(other) or (other == challenge.edition and not challenge.is_dare()))
  }

  // A dare is recorded too, none loses its win, and a village's win counts for no dare.
  claim @has_met(challenge)
  claim every other: Challenge {
    if old @has_met(other) or other.is_dare() != challenge.is_dare() {
      @has_met(other) == old @has_met(other)
    }
  }

  if not @has_met(challenge) { @won.push(challenge.id()) }
}

fn Progress.with_wins_of(self, other: Progress) -> Progress {
  // No win on either list is lost, and none is made up.
  claim every id: Text { result.won.has(id) == (@won.has(id) or other.won.has(id)) }

  Progress { won: @won + other.lacking_in(self).won }
}

fn Progress.lacking_in(self, other: Progress) -> Progress {
  listed = Set.of(other.won)
  Progress { won: @won.filter(id => not listed.has(id)) }
}

// This isn't a slot, since one that has failed to save stops taking in other tabs' wins. Players'
// wins are under this name, and the compiler won't notice if it changes.
const storage_key = "progress"
live _other_tabs = storage.watch(storage_key, on.outside_change: hear_other_tab())

// What the browser held when it was last read or written, and the wins that it has yet to take.
var saved = read_saved() else Progress {}
var unsaved = Progress {}
live wins = @saved.with_wins_of(@unsaved)

pub fn has_won(edition: Edition) -> Bool { @wins.has_won(edition) }

pub fn has_met(challenge: Challenge) -> Bool { @wins.has_met(challenge) }

// A tick is only drawn, so this says it to a screen reader.
pub fn spoken_name(name: Str, is_won: Bool) -> Text {
  if is_won { "{name} (won)" } else { name }
}

pub fn first_unwon_tale() -> Edition? { every_tale().first_where(tale => not has_won(tale)) }

pub fn record_win(challenge: Challenge) {
  // A tab that was frozen hasn't heard what the others won.
  take_in_saved()
  @unsaved.add_win(challenge)
  save()
}

// A browser has no lock, so a tab that won may have saved its list over this one's.
fn hear_other_tab() {
  waiting = @unsaved.won.size
  take_in_saved()
  if @unsaved.won.size > waiting { save() }
}

// Wins that are missing from the browser's list have to be saved again. If there's no list at all,
// the player has cleared the site's data.
fn take_in_saved() {
  found = read_saved()
  if found is some(list) { @unsaved = @unsaved.with_wins_of(@saved.lacking_in(list)) }
  @saved = found else Progress {}
}

// The warning waits to be dismissed, and the next save takes it down, so that they never pile up.
action save() {
  restart if running

  if @wins == @saved or Storage.set(:local, storage_key, json.encode(@wins)) {
    @saved = @wins
    @unsaved = Progress {}
  } else {
    warning = "Your win couldn't be saved on this device."
    _ = await toasts.show_with_button(warning, "OK", kind: :error, duration: 0s)
  }
}

fn read_saved() -> Progress? { readable_wins(try Storage.get(:local, storage_key)) }

data DamagedProgress is Json { won: List<json.RawJson> }

fn readable_wins(text: Str) -> Progress {
  if json.try_decode<Progress>(text) is some(whole) { return whole }

  // Each entry is read by itself, so that damage to one spares the rest.
  damaged = json.try_decode<DamagedProgress>(text) else return Progress {}
  Progress { won: damaged.won.filter_map(entry => json.try_decode<Text>(entry.text())) }
}
