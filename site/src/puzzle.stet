// What a route does to a fact, and when that wins.
import ./route { Route, is_legal }
import ./story { Story }
import ./village { Spot, Village }
import ./villagers { Villager }

// The brief's rule: each doorstep on the way applies its change exactly once, in route order.
pub spec fn story_after(fact: Story, village: Village, spots: [Spot]) -> Story {
  last = spots.last() else return fact
  heard = story_after(fact, village, spots[..spots.size - 1])
  if village.doorsteps.get(last) is some(villager) { villager.retell(heard) } else { heard }
}

// The story as it stands at the route's tip.
pub fn rumor(fact: Story, route: Route) -> Story {
  claim result == story_after(fact, route.village, route.spots)

  var story = fact
  for at, spot in route.spots {
    // The story has been through just the corners that are behind us.
    invariant story == story_after(fact, route.village, route.spots[..at])

    if route.village.doorsteps.get(spot) is some(villager) { story = villager.retell(story) }
  }

  story
}

pub data Retelling { teller: Villager, heard: Story, told: Story }

// What's said at each doorstep, for the comic strip.
pub fn journey(fact: Story, route: Route) -> List<Retelling> {
  claim result.map(it => it.teller)
    == route.spots.filter_map(spot => route.village.doorsteps.get(spot))
  claim every i in 0..result.size {
    result[i].heard == (if i == 0 { fact } else { result[i - 1].told })
      and result[i].told == result[i].teller.retell(result[i].heard)
  }

  // The strip ends with the very story that's judged.
  claim (result.last()?.told else fact) == story_after(fact, route.village, route.spots)

  var retellings = List<Retelling>()
  for at, spot in route.spots {
    // The strip so far ends with the story so far.
    invariant (retellings.last()?.told else fact)
      == story_after(fact, route.village, route.spots[..at])

    teller = route.village.doorsteps.get(spot) else continue
    heard = retellings.last()?.told else fact
    retellings.push(Retelling { teller, heard, told: teller.retell(heard) })
  }

  retellings
}

pub type Puzzle {
  pub readonly fact: Story,
  pub readonly headline: Story,
  pub readonly solution: Route,
}
  // Every headline comes from a real route through its village.
  claim @solution.has_arrived()
  claim @headline == story_after(@fact, @solution.village, @solution.spots)

pub fn Puzzle.new(fact: Story, solution: Route) -> Puzzle {
  require solution.has_arrived()
  claim result.fact == fact and identical(result.solution, solution)

  Puzzle { fact, headline: rumor(fact, solution), solution }
}

pub fn Puzzle.village(self) -> read Village {
  claim identical(result, @solution.village)

  @solution.village
}

// The brief's rule: a legal route through the puzzle's village wins if it brings the headline to
// the last door.
pub spec fn wins(puzzle: Puzzle, spots: [Spot]) -> Bool {
  village = puzzle.solution.village
  is_legal(village, spots)
    and spots.last() == village.last_door
    and story_after(puzzle.fact, village, spots) == puzzle.headline
}

pub spec fn misprints(puzzle: Puzzle, spots: [Spot]) -> Bool {
  village = puzzle.solution.village
  is_legal(village, spots)
    and spots.last() == village.last_door
    and story_after(puzzle.fact, village, spots) != puzzle.headline
}

pub spec fn passes(village: Village, spots: [Spot], villager: Villager) -> Bool {
  any spot in spots { village.doorsteps.get(spot) == villager }
}

// The owner's rule: two legal routes to the last door pass exactly the same villagers, and one wins
// while the other prints a misprint.
pub spec fn order_matters(puzzle: Puzzle) -> Bool {
  village = puzzle.solution.village
  any right: List<Spot> {
    wins(puzzle, right) and any wrong: List<Spot> {
      misprints(puzzle, wrong) and every villager: Villager {
        passes(village, right, villager) == passes(village, wrong, villager)
      }
    }
  }
}

pub type Outcome = on_its_way | misprint | scoop

pub fn Puzzle.outcome(self, route: Route) -> Outcome {
  // Any route that brings the headline to this village's last door wins, and no other does.
  claim (result == :scoop) == (route.village == @village() and wins(self, route.spots))

  // Whatever else arrives is a misprint, and nothing is printed until it arrives.
  claim (result == :on_its_way) == (route.spots.last() != route.village.last_door)

  // Nobody is told of a misprint while the comic ends with the very headline that they wanted.
  claim if result == :misprint and route.village == @village() {
    story_after(@fact, route.village, route.spots) != @headline
  }

  // Equal villages may keep their doorsteps in different orders, which no story depends on.
  prove every n in 0..=route.spots.size {
    if route.village == @solution.village {
      story_after(@fact, route.village, route.spots[..n])
        == story_after(@fact, @solution.village, route.spots[..n])
    }
  }

  if not route.has_arrived() { return :on_its_way }

  // The villages are compared last, since a hint judges every route and few bring the headline.
  if rumor(@fact, route) == @headline and route.village == @village() { :scoop } else { :misprint }
}

// Nobody is ever handed a puzzle that can't be won.
pub proof fn can_be_won(puzzle: Puzzle) { claim puzzle.outcome(puzzle.solution) == :scoop }
