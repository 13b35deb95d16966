// What the line under the map says.
import ./puzzle { Puzzle, rumor, wins }
import ./route { Refusal, Route, is_start_of }
import ./search { Hint, can_arrive, shortest_win }
import ./story { Animal, Party, Story, people }
import ./village { Spot, Village }
import ./wording { phrases, sentence }

pub type Prompt =
  | at_well
  | refused(reason: Text)
  | hinted(Hint)
  | cut_off
  | words_missing
  | word_too_many(Text)
  | right_story
  | bound_to_spoil
  | misprint(Story)
  | scoop

pub const no_clear_way = "Your own line or someone's door is in the way."
const how_to_back_up = "Tap a corner of your line to back up."

// The page leaves room for this one, since no village has a prompt with more letters.
pub const longest = Prompt.misprint(
  Story(
    Party {
      count: 12,
      creature: :animal(Animal { species: :whale, megas: 1 }),
      is_tipsy: true,
      has_hats: true,
    },
    :watched,
    people(12, :farmer),
    :barn,
  )
)

pub table explain(refusal: Refusal) -> Str {
  :no_lane         => "No lane runs that way."
  :crosses_itself  => "A rumor can't cross its own path."
  :already_arrived => "The Gazette is the last door. Back up to try another way."
}

pub fn spot_name(village: Village, spot: Spot) -> Text {
  if spot == village.well { return "the well" }
  if spot == village.last_door { return "the Gazette" }
  if village.doorsteps.get(spot) is some(villager) { return "the {villager.title}" }
  "corner {grid_name(spot)}"
}

pub fn grid_name(spot: Spot) -> Text { "{Char(u8(spot.column) + 'A')}{spot.row + 1}" }

fn whisper(hint: Hint, route: Route) -> Text {
  (from, to) = (spot_name(route.village, hint.from), spot_name(route.village, hint.to))
  if hint.from == route.tip() { return "Psst! Follow the blue dots to {to}." }
  "Psst! This line can't win. Go back to {from}, and follow the blue dots to {to}."
}

pub fn Prompt.words(self, route: Route) -> Text {
  match self {
    :at_well =>
      "Drag or tap a route from the well to the Gazette. Everyone you pass retells the story."
    :refused(reason) => reason
    :hinted(hint) => whisper(hint, route)
    :cut_off => "You're cut off from the Gazette. {how_to_back_up}"
    :words_missing => "The headline's red words are still missing from the rumor."
    :word_too_many(word) => "So close! But the rumor has picked up an extra “{word}.”"
    :right_story => "That's the story! Now get it to the Gazette unspoiled."
    :bound_to_spoil =>
      "That's the story, but every way on to the Gazette would spoil it. Back up and try another."
    :misprint(story) => "Misprint! They ran “{sentence(story)}.” {how_to_back_up}"
    :scoop => "Scoop! The Gazette printed your headline, word for word."
  }
}

// `complaint` says why the latest move was refused, if it was.
pub fn next_step(puzzle: Puzzle, route: Route, hint: Hint?, complaint: Text?) -> Prompt {
  // A player who has won is told so, whatever else they've just tried, and nobody else is.
  claim (result is :scoop) == (route.village == puzzle.village() and wins(puzzle, route.spots))

  // Nobody is sent on to the Gazette unless they have the headline, and a way to get it there.
  claim if result is :right_story {
    rumor(puzzle.fact, route) == puzzle.headline
      and any winner: List<Spot> { is_start_of(route.spots, winner) and wins(puzzle, winner) }
  }

  outcome = puzzle.outcome(route)
  if outcome == :scoop { return :scoop }
  if complaint is some(reason) { return :refused(reason) }
  if hint is some(step) { return :hinted(step) }

  story = rumor(puzzle.fact, route)
  if outcome == :misprint { return :misprint(story) }
  if route.spots.size == 1 { return :at_well }
  if not can_arrive(route) { return :cut_off }
  if story == puzzle.headline and shortest_win(puzzle, route) is none { return :bound_to_spoil }
  compare(story, puzzle.headline)
}

fn compare(story: Story, headline: Story) -> Prompt {
  claim (result is :right_story) == (story == headline)

  if phrases(headline, story).any(phrase => phrase.differs) { return :words_missing }
  if phrases(story, headline).first_where(phrase => phrase.differs) is some(extra) {
    return :word_too_many(extra.text)
  }

  :right_story
}
