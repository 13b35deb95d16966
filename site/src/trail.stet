// The line on the map, together with the line that Redo would put back.
import ./route { Route, is_legal, is_legal_part, is_start_of, retrace }
import ./village { Spot, Village }

// `last_drawn` is the line as it stood just after the player last drew a lane.
pub type Trail { pub readonly route: Route, pub readonly last_drawn: Route }
  claim @last_drawn.village == @route.village and is_start_of(@route.spots, @last_drawn.spots)

// Walks the two lines that were saved. Either may be missing or damaged.
pub fn Trail.new(village: Village, line: [Spot], drawn: [Spot]) -> Trail {
  claim identical(result.route.village, village)
  claim if drawn.is_empty() { result.last_drawn.spots == result.route.spots }

  // Each is kept as far as it's legal, and Redo is dropped just if it doesn't go on from the line.
  claim is_legal_part(village, line, result.route.spots)
  claim any kept: List<Spot> {
    is_legal_part(village, drawn, kept)
      and result.last_drawn.spots
        == (if is_start_of(result.route.spots, kept) { kept } else { result.route.spots })
  }

  (route, whole) = (retrace(village, line), retrace(village, drawn))
  Trail { route, last_drawn: if whole.spots.starts_with(route.spots) { whole } else { route } }
}

pub fn Trail.move_to(edit self, moved: Route) {
  require moved.village == @route.village
  claim identical(@route, moved)

  // Rubbing out loses nothing, and drawing a lane leaves nothing to redo.
  claim if is_start_of(moved.spots, old @route.spots) {
    identical(@last_drawn, old @last_drawn)
  } else {
    identical(@last_drawn, moved) and not @can_redo()
  }

  if not @route.spots.starts_with(moved.spots) { @last_drawn = moved }
  @route = moved
}

pub fn Trail.can_redo(self) -> Bool {
  claim result == (@route.spots != @last_drawn.spots)

  @route.spots.size < @last_drawn.spots.size
}

pub fn Trail.redo(edit self) {
  claim identical(@route, old @last_drawn) and not @can_redo()

  // Redo gives a legal line through this village, and takes nothing off the map.
  claim @route.village == old @route.village and is_legal(old @route.village, @route.spots)
  claim is_start_of(old @route.spots, @route.spots)

  @route = @last_drawn
}
