// Keeps a puzzle's line and its Redo in the browser.
import storage
import ./route { Route }
import ./salvage { readable_corners }
import ./trail { Trail }
import ./village { Spot, Village }

// Each village and each dare has its own keys, so that tabs in two of them can't clash. The
// save is read just once, so that a move in another tab doesn't change this one's line.
pub helper saved_trail(challenge_id: Str, village: Village) {
  live line = saved_corners("route-{challenge_id}")
  live last_drawn = saved_corners("drawn-{challenge_id}")
  var trail = Trail(village, @line.spots, @last_drawn.spots)

  pub live route = @trail.route
  pub live can_redo = @trail.can_redo()
  pub live has_failed = @line.has_failed or @last_drawn.has_failed

  // Both are saved every time, so that one tab's line is never paired with another's Redo.
  pub fn change(make_change: fn(edit Trail)) {
    make_change(edit @trail)
    @line.set(@trail.route.spots)
    @last_drawn.set(@trail.last_drawn.spots)
  }
}

helper saved_corners(key: Str) {
  // The usual notice of a failed save would cover a phone's map at every step.
  live slot = storage.slot(key, List<Spot>(), from_text: readable_corners, shows_notice: false)

  pub live spots = @slot.value
  pub live has_failed = @slot.has_failed

  pub fn set(spots: [Spot]) { @slot.set(spots) }
}
