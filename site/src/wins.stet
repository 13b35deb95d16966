// Keeps the player's wins in the browser.
import json
import widgets/toasts
import ./challenge { Challenge }
import ./edition { Edition, every_tale }
import ./progress { Progress }
import ./salvage { readable_wins }
import ./shared_save { shared_save }

// Players' wins are under this name, and the compiler won't notice if it changes.
live store = shared_save("progress", on.outside_change: if take_in() { save() })

// The wins that the browser holds are kept apart from those that it has yet to take. So unlike back
// issues, the saved ones go from an open tab when the site's data is cleared.
live saved = readable_wins(@store.text else "")
var unsaved = Progress {}
live known = @saved.with_wins_of(@unsaved)

pub fn has_won_village(edition: Edition) -> Bool { @known.has_won_village(edition) }

pub fn has_won_challenge(challenge: Challenge) -> Bool { @known.has_won_challenge(challenge) }

// A tick is only drawn, so this says it to a screen reader.
pub fn spoken_name(name: Str, is_won: Bool) -> Text {
  if is_won { "{name} (won)" } else { name }
}

pub fn first_unwon_tale() -> Edition? {
  every_tale().first_where(tale => not has_won_village(tale))
}

pub fn record_win(challenge: Challenge) {
  _ = take_in()
  @unsaved.add_win(challenge)
  save()
}

// Returns whether another tab has saved over any wins, which then count as unsaved. If there's no
// text at all, the player has cleared the site's data, and they're let go.
fn take_in() -> Bool {
  (before, waiting) = (copy @saved, @unsaved.won.size)
  if not @store.read_again() or @store.text is none { return false }
  @unsaved = @unsaved.with_wins_of(before.lacking_in(@saved))
  @unsaved.won.size > waiting
}

// The lists are compared and not their texts, so that a win that's in a damaged save counts as
// saved. The warning waits to be dismissed, and the next save takes it down, so that they never
// pile up.
action save() {
  restart if running

  if @known == @saved or @store.write(json.encode(@known)) {
    @unsaved = Progress {}
  } else {
    warning = "Your win couldn't be saved on this device."
    _ = await toasts.show_with_button(warning, "OK", kind: :error, duration: 0s)
  }
}
