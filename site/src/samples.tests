// Short ways to name the villages and routes that tests use.
import ./edition { Edition }
import ./route { from_directions }
import ./tales
import ./village { Spot }

pub fn edition_named(id: Str) -> Edition { Edition.from_id(id) else panic("the link isn't read") }

// The corners of a line through the first tale, where "ees" is east, east and south.
pub fn along(directions: Str) -> List<Spot> {
  from_directions(tales.all[0].puzzle().village(), directions).spots
}
