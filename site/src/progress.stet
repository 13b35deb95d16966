// What the browser remembers between visits.
import json { Json }
import storage
import ./edition { Edition, every_tale }

data Progress { won: List<Text> = [] }
Progress is Json

live saved = storage.slot("progress", Progress {})

pub fn has_won(edition: Edition) -> Bool { @saved.value.won.has(edition.id()) }

// A tick is only drawn, so this says it to a screen reader.
pub fn spoken_name(name: Str, is_won: Bool) -> Text {
  if is_won { "{name} (won)" } else { name }
}

pub fn first_unwon_tale() -> Edition? { every_tale().first_where(tale => not has_won(tale)) }

pub fn record_win(edition: Edition) {
  id = edition.id()
  @saved.change(it => {
    if not it.won.has(id) { it.won.push(id) }
  })
}
