import ./model { every_line, finished_lines, goes_on_from, route_along, small_puzzles }
import ./puzzle { hamlet }
import ./route { from_directions }
import ./tales

fn tapped(directions: Str, column: Int, row: Int) -> Route {
  var route = from_directions(hamlet, directions)
  tap(edit route, Spot { column, row })
  route
}

test "a tap goes round the doorsteps that weren't chosen" {
  expect tapped("", 2, 2) == from_directions(hamlet, "ssee")
  expect tapped("", 1, 1) == from_directions(hamlet, "se")
  expect tapped("", 2, 0) fails NoClearWay {}
}

test "a tap can't reach across the route" {
  expect tapped("es", 0, 1) == from_directions(hamlet, "esw")
  expect tapped("essw", 2, 1) fails NoClearWay {}
}

test "a tap doesn't wall the player in if it needn't" {
  var route = from_directions(tales.all[0].puzzle().village(), "seen")
  tap(edit route, Spot { column: 1, row: 0 })
  expect route == from_directions(route.village, "seenwn")
}

test "a tap on the route cuts it back, even once it has arrived" {
  expect tapped("ssee", 0, 1) == from_directions(hamlet, "s")
  expect tapped("ssee", 2, 1) fails Refusal.already_arrived
}

test "from any line, a tap takes the shortest clear way, and is refused only if there's none" {
  village = small_puzzles()[each(0..8)].solution.village
  (lines, finished) = (every_line(village), finished_lines(village))
  for line in lines {
    clear = lines.filter(
      way => way.size > line.size
        and goes_on_from(way, line)
        and not way[line.size..way.size - 1].any(spot => village.doorsteps.has(spot))
    )
    for target in village.spots().filter(spot => not line.has(spot)) {
      ways = clear.filter(way => way.last() == target)
      hopeful = ways.filter(way => finished.any(whole => goes_on_from(whole, way)))
      choices = if hopeful.is_empty() { ways } else { hopeful }

      var route = route_along(village, line)
      if line.last() == village.last_door {
        expect tap(edit route, target) fails Refusal.already_arrived
      } else if choices.is_empty() {
        expect tap(edit route, target) fails NoClearWay {}
      } else {
        tap(edit route, target)
        expect choices.has(route.spots) and choices.all(way => way.size >= route.spots.size)
      }
    }
  }
}

test "sliding rubs out the last lane, but no other part of the route" {
  var route = from_directions(hamlet, "esw")
  expect slide(edit route, Spot { column: 0, row: 0 }) fails Refusal.crosses_itself
  slide(edit route, Spot { column: 1, row: 1 })
  expect route == from_directions(hamlet, "es")
}
