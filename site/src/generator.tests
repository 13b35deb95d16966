test "a made-up headline can be reached, but not by a shortcut" {
  set_time_limit(120s)
  for scale in Scale.all {
    for seed in [0, 1, 2, 3, 4, 5, 20270108, -1, Int.max_value()] {
      puzzle = generate(scale, seed)
      expect Set.of(puzzle.village().doorsteps.values()).size == scale.houses
      expect puzzle.headline != puzzle.fact

      var visits = List<Int>()
      each_ending(Route(puzzle.village()), route => {
        if puzzle.outcome(route) == :scoop { visits.push(route.tellers().size) }
      })

      expect not visits.is_empty() and visits.all(count => count >= scale.must_visit)
    }
  }
}

test "nobody lives at the well or the last door" (seed: Int) {
  village = generate(:hamlet, seed).solution.village
  expect not village.doorsteps.has(village.well) and not village.doorsteps.has(village.last_door)
}
