import ./route { from_directions }
import ./story { animals, people }
import ./village { from_plan }
import ./wording { sentence }

const plan = """
  W-1-+
  | | |
  +-2-+
  | | |
  +-+-X
  """

pub const hamlet = from_plan(plan, [:baker, :postman])
const fact = Story(people(1, :vicar), :watched, animals(3, :goose), :pond)

// The postman has to come before the baker.
pub fn four_vicars() -> Puzzle { Puzzle(fact, from_directions(hamlet, "seness")) }

test "the headline is what the puzzle's route makes of the fact" {
  expect sentence(four_vicars().headline) == "Four vicars watched six geese by the pond"
}

test "another route wins if it brings the same story to the last door" {
  expect four_vicars().outcome(from_directions(hamlet, "ssenness")) == :scoop
}

test "the same doorsteps in another order are a misprint" {
  route = from_directions(hamlet, "eses")
  expect sentence(rumor(fact, route)) == "Three vicars watched six geese by the pond"
  expect four_vicars().outcome(route) == :misprint
}

test "the right story doesn't win until it arrives" {
  expect four_vicars().outcome(from_directions(hamlet, "senes")) == :on_its_way
}

test "a route through another village doesn't win, even if it brings the headline" {
  shortcut = from_directions(from_plan("W-1-2-X", [:postman, :baker]), "eee")
  expect rumor(fact, shortcut) == four_vicars().headline
  expect four_vicars().outcome(shortcut) == :misprint
}

test "a route doesn't win by a lane that the puzzle's village has closed" {
  fenced = from_plan(plan.replace("+-+-X", "+ +-X"), [:baker, :postman])
  puzzle = Puzzle(fact, from_directions(fenced, "seness"))
  expect puzzle.outcome(from_directions(hamlet, "ssenness")) == :misprint
}

test "the journey has a retelling for each doorstep" {
  retellings = journey(fact, from_directions(hamlet, "seness"))
  expect retellings.map(it => (it.teller, it.heard.doers.count, it.told.doers.count))
    == [(:postman, 1, 2), (:baker, 2, 4)]
}
