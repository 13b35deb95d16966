import ./generator { generate }
import ./model { every_line, every_story, finished_lines, goes_on_from, route_along, small_puzzles }
import ./puzzle { hamlet }
import ./story { animals, people }
import ./tales
import ./villagers { Villager }

test "a word too many is named, since the headline has no red word to show it" {
  headline = Story(animals(2, :ox), :kissed, people(1, :king), :sea)
  expect compare(Villager.landlady.retell(headline), headline).words(Route(hamlet))
    == "So close! But the rumor has picked up an extra “tipsy.”"
}

test "from any line, the player is told that it's hopeless only if it is" {
  puzzle = small_puzzles()[each(0..8)]
  village = puzzle.village()
  finished = finished_lines(village)
  winners = finished.filter(line => puzzle.outcome(route_along(village, line)) == :scoop)
  for line in every_line(village) {
    prompt = next_step(puzzle, route_along(village, line), none, none)
    expect (prompt is :cut_off) == not finished.any(whole => goes_on_from(whole, line))
    if prompt is :bound_to_spoil { expect not winners.any(winner => goes_on_from(winner, line)) }
  }
}

// The lanes between the corners take no taps, so that a finger can scroll there.
test "from any line, advice to tap names a corner" {
  puzzle = small_puzzles()[each(0..8)]
  for line in every_line(puzzle.village()).filter(it => it.size > 1) {
    route = route_along(puzzle.village(), line)
    advice = next_step(puzzle, route, none, none).words(route).lower_ascii()
    expect advice.contains("tap") == advice.contains("tap a corner")
  }
}

test "no misprint in a tale or a town is longer than the prompt that the page leaves room for" {
  set_time_limit(120s)
  number = each(0..20)
  puzzle = if number < 10 { tales.all[number].puzzle() } else { generate(:town, number) }
  route = Route(puzzle.village())
  for story, _ in every_story(puzzle) {
    expect Prompt.misprint(story).words(route).size <= longest.words(route).size
  }
}
