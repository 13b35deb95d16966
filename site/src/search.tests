import ./puzzle { four_vicars, hamlet }
import ./route { from_directions }

// A 3 by 3 grid is known to have 12 self-avoiding walks between opposite corners.
test "every route is found, once" {
  var endings = List<List<Spot>>()
  each_ending(Route(hamlet), ending => endings.push(ending.spots))
  expect endings.size == 12 and Set.of(endings).size == 12
}

fn hint_after(directions: Str) -> Text {
  found = hint(four_vicars(), from_directions(hamlet, directions)) else return "none"
  "{found.from.column},{found.from.row} to {found.to.column},{found.to.row}"
}

test "a hint goes on from any route that can still win" {
  expect hint_after("") == "0,0 to 0,1"
  expect hint_after("s") == "0,1 to 1,1"
  expect hint_after("ss") == "0,2 to 1,2"
  expect hint_after("seness") == "none"
}

test "a hint goes back no further than it must" {
  expect hint_after("sees") == "1,1 to 1,0"
  expect hint_after("ee") == "0,0 to 0,1"
}
