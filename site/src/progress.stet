// What the browser remembers between visits.
import json { Json }
import storage
import ./edition { Edition, every_tale }

data Progress { won: List<Text> = [] }
Progress is Json

fn Progress.has_won(self, edition: Edition) -> Bool { @won.has(edition.id()) }

fn Progress.add_win(edit self, edition: Edition) {
  // Every kind of village is recorded, no earlier win is lost, and no other village gains one.
  claim every other: Edition { @has_won(other) == (old @has_won(other) or other == edition) }

  if not @has_won(edition) { @won.push(edition.id()) }
}

live saved = storage.slot("progress", Progress {})

pub fn has_won(edition: Edition) -> Bool { @saved.value.has_won(edition) }

// A tick is only drawn, so this says it to a screen reader.
pub fn spoken_name(name: Str, is_won: Bool) -> Text {
  if is_won { "{name} (won)" } else { name }
}

pub fn first_unwon_tale() -> Edition? { every_tale().first_where(tale => not has_won(tale)) }

pub fn record_win(edition: Edition) { @saved.change(it => it.add_win(edition)) }
