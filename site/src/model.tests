// A slow, plain list of routes, to check the searches against. It reads a village's fields, and
// calls none of the code that walks one.
import ./generator { generate }
import ./puzzle { Puzzle }
import ./route { Route }
import ./story { Story }
import ./tales
import ./village { Spot, Village }

// Every line that a player could draw, finished or not.
pub fn every_line(village: Village) -> List<List<Spot>> { lines_from(village, [village.well]) }

fn lines_from(village: Village, line: List<Spot>) -> List<List<Spot>> {
  var lines: List<List<Spot>> = [line]
  if line.last() == village.last_door { return lines }
  for lane in village.lanes {
    for (from, to) in [(lane.from, lane.to), (lane.to, lane.from)] {
      if line.last() == from and not line.has(to) { lines.append(lines_from(village, line + [to])) }
    }
  }

  lines
}

pub fn finished_lines(village: Village) -> List<List<Spot>> {
  every_line(village).filter(line => line.last() == village.last_door)
}

pub fn goes_on_from(line: [Spot], start: [Spot]) -> Bool {
  line.size >= start.size and line[..start.size] == start
}

// The real Route along a line, to hand to the code that's being checked.
pub fn route_along(village: Village, line: [Spot]) -> Route {
  var route = Route(village)
  for spot in line[1..] { route.step(spot) }
  route
}

// These are small enough to try every line in. Some have a closed lane.
pub fn small_puzzles() -> List<Puzzle> {
  tales.all[..4].map(tale => tale.puzzle()) + List.filled_by(4, seed => generate(:hamlet, seed))
}

// Each story that can reach the Gazette, with the first line that brings it.
pub fn every_story(puzzle: Puzzle) -> Map<Story, List<Spot>> {
  var stories = Map<Story, List<Spot>>()
  for line in finished_lines(puzzle.village()) {
    story = printed_by(puzzle, line)
    if not stories.has(story) { stories[story] = line }
  }

  stories
}

fn printed_by(puzzle: Puzzle, line: [Spot]) -> Story {
  var story = puzzle.fact
  for spot in line {
    if puzzle.village().doorsteps.get(spot) is some(villager) { story = villager.retell(story) }
  }

  story
}

pub fn winning_lines(puzzle: Puzzle) -> List<List<Spot>> {
  finished_lines(puzzle.village()).filter(line => printed_by(puzzle, line) == puzzle.headline)
}

pub fn doors_passed(puzzle: Puzzle, line: [Spot]) -> Set<Spot> {
  Set.of(line.filter(spot => puzzle.village().doorsteps.has(spot)))
}

// The lines that pass just the same doors as some win, and print something else. The order matters
// if there are any.
pub fn wrong_orders(puzzle: Puzzle) -> List<List<Spot>> {
  right_doors = winning_lines(puzzle).map(line => doors_passed(puzzle, line))
  finished_lines(puzzle.village()).filter(line => {
    printed_by(puzzle, line) != puzzle.headline and right_doors.has(doors_passed(puzzle, line))
  })
}
