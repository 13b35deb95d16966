// What the player's gestures do to a route.
import ./route { Refusal, Route }
import ./village { Spot }

pub type NoClearWay {}

// A tap on the route cuts it back to there. A tap elsewhere extends it by the shortest way that
// passes nobody's door, so that no one hears the rumor unless the player chose them.
pub fn tap(edit route: Route, target: Spot) {
  if route.spots.has(target) {
    while route.tip() != target { route.step_back() }
    return
  }

  if route.has_arrived() { fail Refusal.already_arrived }
  way = clear_way(route, target) else fail NoClearWay {}
  for spot in way { route.step(spot) }
}

fn clear_way(route: Route, target: Spot) -> List<Spot>? {
  village = route.village
  var seen = Set.of(route.spots), ways = Deque<List<Spot>>()
  ways.push_back([])
  while ways.pop_front() is some(way) {
    for next in village.neighbors(way.last() else route.tip()) {
      if next == target { return way + [next] }
      if seen.has(next) or village.doorsteps.has(next) or next == village.last_door { continue }
      seen.add(next)
      ways.push_back(way + [next])
    }
  }

  none
}

// A drag or an arrow key moves one lane at a time, and rubs out the last lane by retracing it.
pub fn slide(edit route: Route, next: Spot) {
  if next == route.tip() { return }
  if route.spots.get(route.spots.size - 2) == next { route.step_back() } else { route.step(next) }
}
