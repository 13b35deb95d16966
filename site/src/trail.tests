import ./model { every_line, goes_on_from, route_along }
import ./samples { along }
import ./tales

const first_village = tales.all[0].puzzle().solution.village

// The line that Redo leaves, after the map has shown each of these in turn.
fn redone(lines: [Str]) -> List<Spot> {
  var trail = Trail(first_village, [], [])
  for directions in lines { trail.move_to(route_along(first_village, along(directions))) }
  trail.redo()
  trail.route.spots
}

test "one Redo puts back all that was rubbed out since the last lane was drawn" {
  expect redone([]) == along("")
  expect redone(["ness", "nes", "ne", ""]) == along("ness")
  expect redone(["ness", "", "s", ""]) == along("s")
}

test "drawing leaves nothing to redo, even along the line that was rubbed out" {
  expect redone(["ness", "", "s"]) == along("s")
  expect redone(["ness", "n", "ne"]) == along("ne")
}

test "a damaged save is redone only as a legal line that goes on from the map's" (
  kept: u8,
  at: u8,
  stray: Spot,
  damages_line: Bool,
) {
  var drawn = along("nessene")
  var line: List<Spot> = copy drawn[..=Int(kept) % drawn.size]
  if damages_line { line[Int(at) % line.size] = stray } else { drawn[Int(at) % drawn.size] = stray }

  var trail = Trail(first_village, line, drawn)
  before = copy trail.route.spots
  trail.redo()
  expect goes_on_from(trail.route.spots, before)
  expect every_line(first_village).has(trail.route.spots)
}
