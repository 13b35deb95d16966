import ./route { Route }
import ./search { hint }
import ./village { expect_well_laid_out }
import ./wording { sentence }

test "the tales have these headlines" {
  expect all.map(tale => sentence(tale.puzzle().headline)) == [
    "Four geese carried two vicars at the market",
    "Twelve bears watched two farmers behind the barn",
    "Eight frogs carried two mayors by the pond",
    "Two moose carried one farmer behind the barn",
    "Six bears in top hats missed two vicars by the pond",
    "Two oxen hatched two mayors at the market",
    "Two tipsy bears kissed one king behind the barn",
    "Eleven whales watched four farmers in top hats by the pond",
    "Two mega-whales tickled one vicar at sea",
    "Six tipsy moose in top hats married two kings on the moon",
  ]
}

test "every tale's village is sound, and houses its whole cast" {
  for tale in all {
    village = tale.puzzle().solution.village
    expect_well_laid_out(village)
    expect Set.of(village.doorsteps.values()) == Set.of(tale.cast)
  }
}

test "following the hints wins every tale, even after a bad start" {
  for tale in all {
    puzzle = tale.puzzle()
    var route = Route(puzzle.village())
    while route.open_steps().last() is some(next) { route.step(next) }
    while hint(puzzle, route) is some(advice) {
      while route.tip() != advice.from { route.step_back() }
      route.step(advice.to)
    }

    expect puzzle.outcome(route) == :scoop
  }
}
