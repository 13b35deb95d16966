import ./model { finished_lines, route_along }
import ./village { expect_well_laid_out }

// These are the gossips who live there, and the fewest that a win may pass. They're written out
// again so that a slip in Scale can't excuse itself.
pub table promised(scale: Scale) -> (Int, Int) {
  :hamlet  => (4, 3)
  :village => (6, 4)
  :town    => (8, 6)
}

expect Scale.all.all(scale => (scale.houses, scale.must_visit) == promised(scale))

fn expect_sound_village(scale: Scale, seed: Int) {
  (gossips, fewest) = promised(scale)
  puzzle = generate(scale, seed)
  village = puzzle.village()
  expect_well_laid_out(village)
  expect village.doorsteps.size == gossips and puzzle.headline != puzzle.fact

  visits = finished_lines(village)
    .filter(line => puzzle.outcome(route_along(village, line)) == :scoop)
    .map(line => line.count(spot => village.doorsteps.has(spot)))
  expect visits.min() is some(least) and fewest <= least < gossips
}

test "any seed gives a sound village, which can be won but not by a shortcut" (
  scale: Scale,
  seed: Int,
) {
  expect_sound_village(scale, seed)
}

test "so do the first few seeds, a date, a negative seed and the largest" {
  set_time_limit(120s)
  for scale in Scale.all {
    for seed in [0, 1, 2, 3, 4, 5, 20270108, -1, Int.max_value()] {
      expect_sound_village(scale, seed)
    }
  }
}
