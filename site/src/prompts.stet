// What the line under the map says.
import ./puzzle { Puzzle, rumor }
import ./route { Refusal, Route }
import ./search { can_arrive }
import ./wording { sentence }

pub const no_clear_way = "Your own line or someone's door is in the way."

pub table explain(refusal: Refusal) -> Str {
  :no_lane         => "No lane runs that way."
  :crosses_itself  => "A rumor can't cross its own path."
  :already_arrived => "The Gazette is the last door. Back up to try another way."
}

pub fn next_step(puzzle: Puzzle, route: Route) -> Text {
  story = rumor(puzzle.fact, route)
  match puzzle.outcome(route) {
    :scoop => "Scoop! The Gazette printed your headline, word for word."
    :misprint => "Misprint! They ran “{sentence(story)}.” Tap your line to back up."
    :on_its_way => {
      if route.spots.size == 1 {
        return "Drag or tap a route from the well to the Gazette. Everyone you pass retells the story."
      }

      if not can_arrive(route) {
        return "Your line has cut you off from the Gazette. Tap it to back up."
      }

      if story == puzzle.headline {
        return "That's the story! Now get it to the Gazette unspoiled."
      }

      "The headline's red words are still missing from the rumor."
    }
  }
}
