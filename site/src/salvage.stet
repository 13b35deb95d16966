// Reads what was saved, which may have been damaged. Each kind of save has its own rule for how
// much is kept. Whether a line that's been read is legal is for Trail and Archive to say.
import json { Json, RawJson }
import ./progress { Progress }
import ./village { Spot }

// A corner means nothing without those before it, so a line stops at its first unreadable one. It's
// none if the text isn't a list at all, as when it's cut short.
pub fn readable_corners(text: Str) -> List<Spot>? {
  var corners = List<Spot>()
  for entry in try json.try_decode<List<RawJson>>(text) {
    corners.push(json.try_decode<Spot>(entry.text()) else break)
  }

  corners
}

data DamagedProgress is Json { won: List<RawJson> }

// Each win stands alone, so an unreadable one is skipped. There are none if the text isn't a list
// at all, as when it's cut short.
pub fn readable_wins(text: Str) -> Progress {
  if json.try_decode<Progress>(text) is some(whole) { return whole }
  damaged = json.try_decode<DamagedProgress>(text) else return Progress {}
  Progress { won: damaged.won.filter_map(entry => json.try_decode<Text>(entry.text())) }
}

// Each back issue stands alone too, but the sound ones have to be kept even if the text is cut
// short or has a stray quote, and a JSON parser would refuse all of that text. So the routes are
// found by their brackets, since a route has none inside it. It's safe to guess like this because
// Archive walks each route before filing it, whereas nothing can check a win.
pub fn readable_routes(text: Str) -> List<List<Spot>> {
  text.split(']')
    .list()
    .filter_map(piece => { json.try_decode<List<Spot>>("[{try piece.cut_last('[').1}]") })
}
