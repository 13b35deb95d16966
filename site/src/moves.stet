// What the player's gestures do to a route.
import ./route { Refusal, Route }
import ./search { can_arrive }
import ./village { Spot }

pub type NoClearWay {}

// A tap on the route cuts it back to there. A tap elsewhere extends it by the shortest way that
// passes nobody's door, so that no one hears the rumor unless the player chose them.
pub fn tap(edit route: Route, target: Spot) {
  if route.spots.has(target) {
    while route.tip() != target { route.step_back() }
    return
  }

  if route.has_arrived() { fail Refusal.already_arrived }
  route = extended(route, target) else fail NoClearWay {}
}

// A way that would cut the player off from the last door is only taken if there's no other.
fn extended(route: Route, target: Spot) -> Route? {
  var ways = Deque<Route>(), dead_end: Route? = none
  ways.push_back(copy route)
  while ways.pop_front() is some(way) {
    for next in way.open_steps() {
      var longer = copy way
      longer.step(next)
      if next == target {
        if can_arrive(longer) { return longer }
        if dead_end is none { dead_end = longer }
      } else if not route.village.doorsteps.has(next) {
        ways.push_back(longer)
      }
    }
  }

  dead_end
}

// A drag or an arrow key moves one lane at a time, and rubs out the last lane by retracing it.
pub fn slide(edit route: Route, next: Spot) {
  if next == route.tip() { return }
  if route.spots.get(route.spots.size - 2) == next { route.step_back() } else { route.step(next) }
}
