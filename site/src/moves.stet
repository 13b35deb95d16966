// What the player's gestures do to a route.
import ./route { Refusal, Route, is_legal, is_start_of }
import ./search { can_arrive }
import ./village { Spot }

pub type NoClearWay {}

// The longer route goes on from the shorter, and has no new doorstep but the chosen one.
spec fn goes_on_quietly(route: Route, longer: Route, chosen: Spot) -> Bool {
  identical(longer.village, route.village)
    and is_start_of(route.spots, longer.spots)
    and every i in route.spots.size..longer.spots.size {
      longer.spots[i] == chosen or not route.village.doorsteps.has(longer.spots[i])
    }
}

// A tap on the route cuts it back to there. A tap elsewhere extends it by the shortest way that
// passes nobody's door, so that no one hears the rumor unless the player chose them.
pub fn tap(edit route: Route, target: Spot) {
  claim identical(route.village, old route.village)
  claim if fails { identical(route, old route) } else { route.spots.last() == target }
  claim if old route.spots.has(target) {
    succeeds and is_start_of(route.spots, old route.spots)
  } else {
    goes_on_quietly(old route, route, target)
  }

  if route.spots.has(target) {
    while route.tip() != target { route.step_back() }
    return
  }

  if route.has_arrived() { fail Refusal.already_arrived }
  route = extended(route, target) else fail NoClearWay {}
}

// A way that would cut the player off from the last door is only taken if there's no other.
fn extended(route: Route, target: Spot) -> Route? {
  claim if succeeds and result is some(longer) {
    goes_on_quietly(route, longer, target) and longer.spots.last() == target
  }

  var ways = Deque<Route>(), dead_end: Route? = none
  ways.push_back(copy route)
  while ways.pop_front() is some(way) {
    invariant every queued in ways { goes_on_quietly(route, queued, target) }

    for next in way.open_steps() {
      invariant every queued in ways { goes_on_quietly(route, queued, target) }
      invariant if dead_end is some(found) {
        goes_on_quietly(route, found, target) and found.spots.last() == target
      }

      var longer = copy way
      longer.step(next)
      if next == target {
        if can_arrive(longer) { return longer }
        if dead_end is none { dead_end = longer }
      } else if not route.village.doorsteps.has(next) {
        ways.push_back(longer)
      }
    }
  }

  dead_end
}

// A drag or an arrow key moves one lane at a time, and rubs out the last lane by retracing it.
pub fn slide(edit route: Route, next: Spot) {
  spec before = old route.spots
  claim identical(route.village, old route.village)
  claim if before.last() == next {
    succeeds and route.spots == before
  } else if before.size >= 2 and before[before.size - 2] == next {
    succeeds and route.spots == before[..before.size - 1]
  } else if is_legal(route.village, before + [next]) {
    succeeds and route.spots == before + [next]
  } else {
    fails and route.spots == before
  }

  if next == route.tip() { return }
  if route.spots.get(route.spots.size - 2) == next { route.step_back() } else { route.step(next) }
}
