import ./edition { Edition, every_tale }
import ./generator { Scale, generate }
import ./model {
  every_line, finished_lines, goes_on_from, route_along, small_puzzles, doors_passed, winning_lines,
  wrong_orders,
}
import ./puzzle { Outcome, four_vicars, hamlet }
import ./route { from_directions }
import ./samples { edition_named }
import ./wording { sentence }

// A 3 by 3 grid is known to have 12 self-avoiding walks between opposite corners.
test "every route is found, once" {
  var endings = List<List<Spot>>()
  each_ending(Route(hamlet), ending => endings.push(ending.spots))
  expect endings.size == 12 and Set.of(endings).size == 12
}

fn hint_after(directions: Str) -> Text {
  found = hint(four_vicars(), from_directions(hamlet, directions)) else return "none"
  "{found.from.column},{found.from.row} to {found.to.column},{found.to.row}"
}

test "a hint goes on from any route that can still win" {
  expect hint_after("") == "0,0 to 0,1"
  expect hint_after("s") == "0,1 to 1,1"
  expect hint_after("ss") == "0,2 to 1,2"
  expect hint_after("seness") == "none"
}

test "a hint goes back no further than it must" {
  expect hint_after("sees") == "1,1 to 1,0"
  expect hint_after("ee") == "0,0 to 0,1"
}

test "from any line, the endings that are found are the model's" {
  village = small_puzzles()[each(0..8)].solution.village
  finished = finished_lines(village)
  for line in every_line(village) {
    route = route_along(village, line)
    expected = finished.filter(whole => goes_on_from(whole, line))

    var found = List<List<Spot>>()
    each_ending(route, ending => found.push(ending.spots))
    expect found.size == expected.size and Set.of(found) == Set.of(expected)
    expect can_arrive(route) == not expected.is_empty()
  }
}

test "from any line, a hint keeps all that it can, and heads for the nearest win" {
  puzzle = small_puzzles()[each(0..8)]
  village = puzzle.village()
  winners =
    finished_lines(village).filter(line => puzzle.outcome(route_along(village, line)) == :scoop)
  for line in every_line(village) {
    advice = hint(puzzle, route_along(village, line))
    expect (advice is none) == winners.has(line)
    Hint { from, to } = advice else continue

    var kept = line.size
    while not winners.any(winner => goes_on_from(winner, line[..kept])) { kept -= 1 }
    within_reach = winners.filter(winner => goes_on_from(winner, line[..kept]))
    fewest = within_reach.map(winner => winner.size).min()
    expect from == line[kept - 1]
    expect within_reach.any(winner => winner.size == fewest and winner[kept] == to)
  }
}

test "each village has this many different stories" {
  expect every_tale().map(tale => story_count(tale.puzzle()))
    == [7, 7, 9, 11, 25, 34, 61, 63, 74, 189]
  for (id, total) in [("daily-2027-01-08", 34), ("town-77", 53), ("hamlet-3", 8)] {
    expect story_count(edition_named(id).puzzle()) == total
  }
}

test "the order matters in tale 3, where the Postman has to come before the Baker" {
  puzzle = Edition.tale(3).puzzle()
  right = from_directions(puzzle.village(), "sseenwneess")
  wrong = from_directions(puzzle.village(), "ssennesse")
  expect right.tellers() == [:widow, :postman, :baker] and puzzle.outcome(right) == :scoop
  expect wrong.tellers() == [:widow, :baker, :postman] and puzzle.outcome(wrong) == :misprint
  expect sentence(rumor(puzzle.fact, wrong)) == "Seven frogs carried two mayors by the pond"
  expect has_order_trap(puzzle) and wrong_orders(puzzle).has(wrong.spots)
}

// How each finished route that passes just these villagers turns out.
fn outcomes_with(puzzle: Puzzle, villagers: [Villager]) -> Set<Outcome> {
  routes = finished_lines(puzzle.village()).map(line => route_along(puzzle.village(), line))
  Set.of(
    routes.filter(it => Set.of(it.tellers()) == Set.of(villagers)).map(it => puzzle.outcome(it))
  )
}

test "the order doesn't matter in tale 1, whose six misprints each miss a villager" {
  puzzle = Edition.tale(1).puzzle()
  expect story_count(puzzle) == 1 + 6
  expect outcomes_with(puzzle, [:baker, :widow, :twins]) == Set.of([Outcome.scoop])
  expect winning_lines(puzzle).all(line => doors_passed(puzzle, line).size == 3)
  expect not has_order_trap(puzzle)
}

test "the order doesn't matter in tale 6, where no route can walk the order that would spoil it" {
  puzzle = Edition.tale(6).puzzle()
  on_paper: List<Villager> = [:poet, :hermit, :widow, :postman]

  var story = puzzle.fact
  for villager in on_paper { story = villager.retell(story) }
  expect sentence(story) == "Three oxen hatched one mayor at the market"
  expect outcomes_with(puzzle, on_paper) == Set.of([Outcome.scoop])
  expect not has_order_trap(puzzle)
}

test "the order matters in six of the ten tales" {
  expected = [3, 5, 7, 8, 9, 10].map(number => Edition.tale(number))
  expect every_tale().filter(tale => has_order_trap(tale.puzzle())) == expected
  expect every_tale().filter(tale => not wrong_orders(tale.puzzle()).is_empty()) == expected
}

test "an order trap is found just where the model finds one" {
  set_time_limit(120s)
  scale = Scale.all[each(0..Scale.all.size)]
  puzzles = List.filled_by(40, seed => generate(scale, seed))
  found = puzzles.map(puzzle => has_order_trap(puzzle))
  expect found == puzzles.map(puzzle => not wrong_orders(puzzle).is_empty())
  expect found.has(true) and found.has(false)
}
