import ./model { finished_lines, route_along }
import ./village { expect_well_laid_out }

test "a made-up headline can be reached, but not by a shortcut" {
  set_time_limit(120s)
  for scale in Scale.all {
    for seed in [0, 1, 2, 3, 4, 5, 20270108, -1, Int.max_value()] {
      puzzle = generate(scale, seed)
      expect Set.of(puzzle.village().doorsteps.values()).size == scale.houses
      expect puzzle.headline != puzzle.fact

      var visits = List<Int>()
      each_ending(Route(puzzle.village()), route => {
        if puzzle.outcome(route) == :scoop { visits.push(route.tellers().size) }
      })

      expect not visits.is_empty() and visits.all(count => count >= scale.must_visit)
    }
  }
}

test "nobody lives at the well or the last door" (seed: Int) {
  village = generate(:hamlet, seed).solution.village
  expect not village.doorsteps.has(village.well) and not village.doorsteps.has(village.last_door)
}

// These are the gossips who live there, and the fewest that a win may pass. They're written out
// again so that a slip in Scale can't excuse itself.
pub table promised(scale: Scale) -> (Int, Int) {
  :hamlet  => (4, 3)
  :village => (6, 4)
  :town    => (8, 6)
}

test "any seed gives a sound village, which can be won but not by a shortcut" (
  scale: Scale,
  seed: Int,
) {
  (gossips, fewest) = promised(scale)
  puzzle = generate(scale, seed)
  village = puzzle.village()
  expect_well_laid_out(village)
  expect village.doorsteps.size == gossips

  visits = finished_lines(village)
    .filter(line => puzzle.outcome(route_along(village, line)) == :scoop)
    .map(line => line.count(spot => village.doorsteps.has(spot)))
  expect visits.min() is some(least) and fewest <= least < gossips
}
