// A whole journey as a comic, to read, print or pass on.
import browser
import icons { Icon }
import widgets/dialog
import widgets/toasts
import ./challenge { Challenge }
import ./gazette { PrintedPage }
import ./puzzle { journey, rumor }
import ./route { Route }
import ./story { Story }
import ./strip { Strip }
import ./wording { sentence }

// `cheer` goes under the heading, and `children` after the other buttons.
pub view Comic(
  challenge: Challenge,
  route: Route,
  label: Str,
  heading: Str,
  way_out: Str,
  cheer: Str? = none,
  on.close,
  children: view(),
) {
  puzzle = challenge.puzzle
  retellings = journey(puzzle.fact, route)
  story = rumor(puzzle.fact, route)

  // The fact and the front page have panels too. A long strip is split into two even rows.
  panels = retellings.size + 2
  per_row = if panels <= 5 { panels } else { panels.ceil_div(2) }

  <dialog.Dialog class="comic" aria-label={label} on.close={on.close()}>
    <header>
      <h2>{heading}</h2>
      <p>"{challenge.title()}. {summary(retellings.size)}"</p>
      if cheer is some(words) { <p class="cheer">{words}</p> }
    </header>
    <div class="pages" style.--per-row={per_row}>
      <Strip fact={puzzle.fact} retellings={retellings}>
        <PrintedPage story={story} wanted={puzzle.headline}/>
      </Strip>
    </div>
    <footer>
      <button on.click={on.close()}>{way_out}</button>
      <button on.click={Window.print()}><Icon name={icons.printer}/>"Print"</button>
      if challenge.link_for(story) is some(address) {
        <button on.click={await copy_dare(puzzle.fact, story, address)}>
          <Icon name={icons.link}/>"Dare a friend"
        </button>
      }
      children()
    </footer>
  </dialog.Dialog>
}

fn summary(doorsteps: Int) -> Text {
  if doorsteps == 0 { return "It passed nobody's door, so every word is true." }
  "It took {doorsteps.with_noun("doorstep", "doorsteps")}, and nobody thinks they lied."
}

// The dare gives away the two ends of the story, but not the route.
fn copy_dare(fact: Story, headline: Story, address: Href) {
  link = "{window.origin}{address}"
  dare = """
    It left the well as “{sentence(fact)}.”
    It arrived as “{sentence(headline)}.”
    Can you work out how? {link}
    """
  if await Clipboard.write(dare) {
    toasts.show("Copied, with a link. Pass it on!", kind: :success)
  } else {
    toasts.show("This browser wouldn't copy it. The link is {link}", kind: :error, duration: 0s)
  }
}
