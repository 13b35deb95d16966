// Villages are small enough to try every route.
import ./puzzle { Puzzle }
import ./route { Route }
import ./village { Spot }

// Calls `visit` with every way that the route could go on to the last door.
pub fn each_ending(route: Route, visit: fn(Route)) {
  var walked = copy route

  // For each corner from the route's tip onward, these are the steps that are still to be tried.
  var untried: List<List<Spot>> = [walked.open_steps()]
  if walked.has_arrived() { visit(walked) }
  while not untried.is_empty() {
    if untried[untried.size - 1].pop() is some(next) {
      walked.step(next) catch _ { panic("an open step was refused") }
      if walked.has_arrived() { visit(walked) }
      untried.push(walked.open_steps())
    } else {
      _ = untried.pop()
      walked.step_back()
    }
  }
}

pub fn can_arrive(route: Route) -> Bool {
  var seen = Set.of(route.spots), frontier: List<Spot> = [route.tip()]
  while frontier.pop() is some(spot) {
    if spot == route.village.last_door { return true }
    seen.add(spot)
    frontier.append(route.village.neighbors(spot).filter(next => not seen.has(next)))
  }

  false
}

// Keep the route as far as `from`, and step from there to `to`.
pub data Hint { from: Spot, to: Spot }

// The hint keeps as much of the player's route as can still win, and heads for the shortest win
// from there. A route that has won gets none.
pub fn hint(puzzle: Puzzle, route: Route) -> Hint? {
  var kept = copy route
  loop {
    if shortest_win(puzzle, kept) is some(spots) {
      return Hint { from: kept.tip(), to: try spots.get(kept.spots.size) }
    }

    if kept.spots.size == 1 { panic("every puzzle can be won from its well") }
    kept.step_back()
  }
}

fn shortest_win(puzzle: Puzzle, route: Route) -> List<Spot>? {
  var wins = List<List<Spot>>()
  each_ending(route, ending => {
    if puzzle.outcome(ending) == :scoop { wins.push(ending.spots) }
  })

  wins.min_by(spots => spots.size)
}
