// What the browser remembers between visits.
import json { Json }
import storage
import ./challenge { Challenge }
import ./edition { Edition, every_tale }

data Progress { won: List<Text> = [] }
Progress is Json

fn Progress.has_won(self, edition: Edition) -> Bool { @won.has(edition.id()) }

fn Progress.has_met(self, challenge: Challenge) -> Bool { @won.has(challenge.id()) }

fn Progress.add_win(edit self, challenge: Challenge) {
  // Every kind of village is recorded, no earlier win is lost, and no other village gains one. A
  // dare's win counts for no village.
  claim every other: Edition {
    @has_won(other)
      == (old @has_won(other) or (other == challenge.edition and not challenge.is_dare()))
  }

  // A dare is recorded too, none loses its win, and a village's win counts for no dare.
  claim @has_met(challenge)
  claim every other: Challenge {
    if old @has_met(other) or other.is_dare() != challenge.is_dare() {
      @has_met(other) == old @has_met(other)
    }
  }

  if not @has_met(challenge) { @won.push(challenge.id()) }
}

live saved = storage.slot("progress", Progress {})

pub fn has_won(edition: Edition) -> Bool { @saved.value.has_won(edition) }

pub fn has_met(challenge: Challenge) -> Bool { @saved.value.has_met(challenge) }

// A tick is only drawn, so this says it to a screen reader.
pub fn spoken_name(name: Str, is_won: Bool) -> Text {
  if is_won { "{name} (won)" } else { name }
}

pub fn first_unwon_tale() -> Edition? { every_tale().first_where(tale => not has_won(tale)) }

pub fn record_win(challenge: Challenge) { @saved.change(it => it.add_win(challenge)) }
