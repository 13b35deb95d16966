// Villages are small enough to try every route.
import ./puzzle { Puzzle, misprints, order_matters, passes, rumor, wins }
import ./route { Route, is_start_of }
import ./story { Story }
import ./village { Spot, Village }
import ./villagers { Villager }

// Calls `visit` with every way that the route could go on to the last door.
pub fn each_ending(route: Route, visit: fn(Route)) {
  var walked = copy route

  // Random searches several villages for one click, and looking up lanes was most of that work.
  exits = Map.of(route.village.spots(), spot => (spot, route.village.neighbors(spot)))

  // For each corner from the route's tip onward, these are the steps that are still to be tried.
  var untried: List<List<Spot>> = [walked.open_steps()]
  if walked.has_arrived() { visit(walked) }
  while not untried.is_empty() {
    // The walk doesn't back into the route that it was given until it's over.
    invariant if not untried.is_empty() {
      is_start_of(route.spots, walked.spots)
        and walked.spots.size == route.spots.size + untried.size - 1
    }

    if untried[untried.size - 1].pop() is some(next) {
      walked.step(next) catch _ { panic("an open step was refused") }
      if walked.has_arrived() {
        visit(walked)
        untried.push([])
      } else {
        onward = exits.get(next) else panic("a lane leads off the map")
        untried.push(onward.filter(spot => not walked.spots.has(spot)))
      }
    } else {
      _ = untried.pop()
      walked.step_back()
    }
  }
}

// How many different stories can reach the village's Gazette.
pub fn story_count(puzzle: Puzzle) -> Int {
  var stories = Set<Story>()
  each_ending(Route(puzzle.village()), ending => stories.add(rumor(puzzle.fact, ending)))
  stories.size
}

// Whether the villagers of some winning route can be passed in an order that prints a misprint.
pub fn has_order_trap(puzzle: Puzzle) -> Bool {
  claim if result { order_matters(puzzle) }

  var winning = Set<List<Villager>>(), misprinting = Set<List<Villager>>()
  each_ending(Route(puzzle.village()), ending => {
    invariant every passed in winning {
      any spots: List<Spot> {
        wins(puzzle, spots) and passes_just(puzzle.solution.village, spots, passed)
      }
    }

    invariant every passed in misprinting {
      any spots: List<Spot> {
        misprints(puzzle, spots) and passes_just(puzzle.solution.village, spots, passed)
      }
    }

    passed = roll_call(ending)
    if puzzle.outcome(ending) == :scoop { winning.add(passed) } else { misprinting.add(passed) }
  })

  winning.any(passed => misprinting.has(passed))
}

spec fn passes_just(village: Village, spots: [Spot], villagers: [Villager]) -> Bool {
  every villager: Villager { passes(village, spots, villager) == villagers.has(villager) }
}

// The villagers whom a route passes, listed the same way whatever order it takes them in.
fn roll_call(route: Route) -> List<Villager> {
  claim passes_just(route.village, route.spots, result)

  tellers = route.tellers()
  Villager.all.filter(villager => tellers.has(villager))
}

pub fn can_arrive(route: Route) -> Bool {
  var seen = Set.of(route.spots), frontier: List<Spot> = [route.tip()]
  while frontier.pop() is some(spot) {
    if spot == route.village.last_door { return true }
    seen.add(spot)
    frontier.append(route.village.neighbors(spot).filter(next => not seen.has(next)))
  }

  false
}

// Keep the route as far as `from`, and step from there to `to`.
pub data Hint { from: Spot, to: Spot }

// The line that's left after taking the advice is the start of the whole one.
spec fn leads_along(advice: Hint, line: [Spot], whole: [Spot]) -> Bool {
  any kept in 1..whole.size {
    is_start_of(whole[..kept], line) and whole[kept - 1] == advice.from and whole[kept] == advice.to
  }
}

// The hint keeps as much of the player's route as can still win, and heads for the shortest win
// from there. A route that has won gets none.
pub fn hint(puzzle: Puzzle, route: Route) -> Hint? {
  // A hint never misleads: whoever follows it can still win.
  claim if result is some(advice) {
    any winner: List<Spot> {
      wins(puzzle, winner) and leads_along(advice, route.spots, winner)
    }
  }

  // And only a player who has won goes without one.
  claim if result is none { wins(puzzle, route.spots) }

  var kept = copy route
  loop {
    invariant identical(kept.village, route.village) and is_start_of(kept.spots, route.spots)

    if shortest_win(puzzle, kept) is some(spots) {
      return Hint { from: kept.tip(), to: try spots.get(kept.spots.size) }
    }

    if kept.spots.size == 1 { panic("every puzzle can be won from its well") }
    kept.step_back()
  }
}

// A hint outlasts the moves that go back to where it starts.
pub fn Hint.outlasts(self, before: Route, after: Route) -> Bool {
  claim if is_start_of(after.spots, before.spots) and after.spots.has(@from) { result }

  // It still leads wherever it led before.
  claim every whole: List<Spot> {
    if result and leads_along(self, before.spots, whole) { leads_along(self, after.spots, whole) }
  }

  before.spots.starts_with(after.spots) and after.spots.has(@from)
}

spec fn goes_on_to_win(puzzle: Puzzle, route: Route, spots: [Spot]) -> Bool {
  route.village == puzzle.village() and is_start_of(route.spots, spots) and wins(puzzle, spots)
}

pub fn shortest_win(puzzle: Puzzle, route: Route) -> List<Spot>? {
  claim if result is some(spots) { goes_on_to_win(puzzle, route, spots) }

  var winners = List<List<Spot>>()
  each_ending(route, ending => {
    invariant every spots in winners { goes_on_to_win(puzzle, route, spots) }

    if puzzle.outcome(ending) == :scoop { winners.push(ending.spots) }
  })

  winners.min_by(spots => spots.size)
}
