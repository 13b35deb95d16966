// What a link asks of a player: a village's own headline, or another that a friend dares them to
// print there.
import ./edition { Edition }
import ./puzzle { Puzzle, rumor }
import ./route { Route }
import ./search { each_ending }
import ./story { Story }
import ./wording { sentence }

pub type Challenge {
  pub readonly edition: Edition,
  pub readonly puzzle: Puzzle,
  own_headline: Story,
}

pub fn Challenge.new(edition: Edition) -> Challenge {
  claim result.edition == edition and not result.is_dare()

  puzzle = edition.puzzle()
  Challenge { edition, own_headline: puzzle.headline, puzzle }
}

pub fn Challenge.is_dare(self) -> Bool { @puzzle.headline != @own_headline }

// The dare that a link's words name in this village, unless they're garbled.
pub fn Challenge.dared(self, words: Str) -> Challenge? {
  // A Puzzle's headline comes from its own route, so this one comes from a route through the same
  // village, starting from the same fact.
  claim if result is some(dare) {
    dare.edition == @edition
      and dare.own_headline == @own_headline
      and dare.puzzle.fact == @puzzle.fact
      and dare.puzzle.village() == @puzzle.village()
  }

  // It's the story that was named, and nobody is dared to print the dull fact.
  claim if result is some(dare) {
    link_words(dare.puzzle.headline) == words and dare.puzzle.headline != @puzzle.fact
  }

  var found: Route? = none
  each_ending(Route(@puzzle.village()), ending => {
    invariant if found is some(route) {
      route.village == @puzzle.village() and link_words(rumor(@puzzle.fact, route)) == words
    }

    if found is none and link_words(rumor(@puzzle.fact, ending)) == words { found = ending }
  })

  puzzle = Puzzle(@puzzle.fact, try found)
  if puzzle.headline == puzzle.fact { return none }
  Challenge { ..self, puzzle }
}

// The link that dares a friend to print a story here. It's given no route, so it can't tell one.
pub fn Challenge.link_for(self, story: Story) -> Href? {
  claim (result is none) == (story == @puzzle.fact)

  if story == @puzzle.fact { return none }
  if story == @own_headline { return @edition.link() }
  "/?village={@edition.id()}&dare={link_words(story)}"
}

// Its line, Redo and tick are saved under this name.
pub fn Challenge.id(self) -> Text {
  if @is_dare() { "dare-{@edition.id()}/{link_words(@puzzle.headline)}" } else { @edition.id() }
}

pub fn Challenge.title(self) -> Text {
  if @is_dare() { "A dare · {@edition.title()}" } else { @edition.title() }
}

// These words are in links that people have shared, so challenge.tests pins them.
fn link_words(story: Story) -> Text { sentence(story).lower_ascii().replace(" ", "-") }
