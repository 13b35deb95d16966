// What the line under the map says.
import ./puzzle { Puzzle, rumor }
import ./route { Refusal, Route }
import ./search { Hint, can_arrive }
import ./story { Story }
import ./village { Spot, Village }
import ./wording { phrases, sentence }

pub const no_clear_way = "Your own line or someone's door is in the way."
const right_story = "That's the story! Now get it to the Gazette unspoiled."

pub table explain(refusal: Refusal) -> Str {
  :no_lane         => "No lane runs that way."
  :crosses_itself  => "A rumor can't cross its own path."
  :already_arrived => "The Gazette is the last door. Back up to try another way."
}

pub fn spot_name(village: Village, spot: Spot) -> Text {
  if spot == village.well { return "the well" }
  if spot == village.last_door { return "the Gazette" }
  if village.doorsteps.get(spot) is some(villager) { return "the {villager.title}" }
  "corner {grid_name(spot)}"
}

pub fn grid_name(spot: Spot) -> Text { "{Char(u8(spot.column) + 'A')}{spot.row + 1}" }

fn whisper(hint: Hint, route: Route) -> Text {
  (from, to) = (spot_name(route.village, hint.from), spot_name(route.village, hint.to))
  if hint.from == route.tip() { return "Psst! Follow the blue dots to {to}." }
  "Psst! This line can't win. Go back to {from}, and follow the blue dots to {to}."
}

pub fn next_step(puzzle: Puzzle, route: Route, hint: Hint?) -> Text {
  if hint is some(step) { return whisper(step, route) }
  story = rumor(puzzle.fact, route)
  match puzzle.outcome(route) {
    :scoop => "Scoop! The Gazette printed your headline, word for word."
    :misprint => "Misprint! They ran “{sentence(story)}.” Tap your line to back up."
    :on_its_way if route.spots.size == 1 =>
      "Drag or tap a route from the well to the Gazette. Everyone you pass retells the story."
    :on_its_way if not can_arrive(route) =>
      "Your line has cut you off from the Gazette. Tap it to back up."
    :on_its_way => compare(story, puzzle.headline)
  }
}

fn compare(story: Story, headline: Story) -> Text {
  // Nobody is sent on to the Gazette with a story that would be a misprint.
  claim (result == right_story) == (story == headline)

  if phrases(headline, story).any(phrase => phrase.differs) {
    return "The headline's red words are still missing from the rumor."
  }

  if phrases(story, headline).first_where(phrase => phrase.differs) is some(extra) {
    return "So close! But the rumor has picked up an extra “{extra.text}.”"
  }

  right_story
}
