// A whole journey as a comic, to read, print or pass on: the reward for a win, or a back issue.
import browser
import icons { Icon }
import widgets/dialog
import widgets/toasts
import ./challenge { Challenge }
import ./comic { Strip }
import ./edition { Edition, tale_count }
import ./gazette { PrintedPage }
import ./masthead { visit_made_up }
import ./progress
import ./puzzle { journey, rumor }
import ./route { Route }
import ./story { Story }
import ./wording { sentence }

pub view Finale(challenge: Challenge, route: Route, on.close) {
  edition = challenge.edition
  is_tale = edition is :tale(_) and not challenge.is_dare()

  <Comic
    challenge={challenge}
    route={route}
    label="Scoop"
    heading="Stop the presses!"
    way_out="Close"
    is_all_told={is_tale and progress.first_unwon_tale() is none}
    on.close={on.close()}
  >
    if challenge.is_dare() {
      <a class="button primary" href={edition.link()} autofocus>"Play the village's own puzzle"</a>
    } else if next_tale(edition) is some(tale) {
      <a class="button primary" href={tale.link()} autofocus>"Next tale"</a>
    } else {
      scale = if edition is :made_up(same, _) { same } else { :village }
      <button class="primary" autofocus on.click={visit_made_up(scale)}>"Another village"</button>
    }
  </Comic>
}

pub view Reprint(challenge: Challenge, route: Route, on.close) {
  <Comic
    challenge={challenge}
    route={route}
    label="Back issue"
    heading="From the back issues"
    way_out="Back to the list"
    on.close={on.close()}
  />
}

// `children` go after the other buttons.
view Comic(
  challenge: Challenge,
  route: Route,
  label: Str,
  heading: Str,
  way_out: Str,
  is_all_told: Bool = false,
  on.close,
  children: view(),
) {
  puzzle = challenge.puzzle
  retellings = journey(puzzle.fact, route)
  story = rumor(puzzle.fact, route)

  // The fact and the front page have panels too. A long strip is split into two even rows.
  panels = retellings.size + 2
  per_row = if panels <= 5 { panels } else { panels.ceil_div(2) }

  <dialog.Dialog class="finale" aria-label={label} on.close={on.close()}>
    <header>
      <h2>{heading}</h2>
      <p>"{challenge.title()}. {summary(retellings.size)}"</p>
      if is_all_told {
        <p class="all-told">"You've won all ten tales! There's a new village every day."</p>
      }
    </header>
    <div class="pages" style.--per-row={per_row}>
      <Strip fact={puzzle.fact} retellings={retellings}>
        <PrintedPage story={story} wanted={puzzle.headline}/>
      </Strip>
    </div>
    <footer>
      <button on.click={on.close()}>{way_out}</button>
      <button on.click={Window.print()}><Icon name={icons.printer}/>"Print"</button>
      if challenge.link_for(story) is some(address) {
        <button on.click={await copy_dare(puzzle.fact, story, address)}>
          <Icon name={icons.link}/>"Dare a friend"
        </button>
      }
      children()
    </footer>
  </dialog.Dialog>
}

fn summary(doorsteps: Int) -> Text {
  if doorsteps == 0 { return "It passed nobody's door, so every word is true." }
  "It took {doorsteps.with_noun("doorstep", "doorsteps")}, and nobody thinks they lied."
}

fn next_tale(edition: Edition) -> Edition? {
  :tale(number) = edition else return none
  if number < tale_count { Edition.tale(number + 1) } else { progress.first_unwon_tale() }
}

// The dare gives away the two ends of the story, but not the route.
fn copy_dare(fact: Story, headline: Story, address: Href) {
  link = "{window.origin}{address}"
  dare = """
    It left the well as “{sentence(fact)}.”
    It arrived as “{sentence(headline)}.”
    Can you work out how? {link}
    """
  if await Clipboard.write(dare) {
    toasts.show("Copied, with a link. Pass it on!", kind: :success)
  } else {
    toasts.show("This browser wouldn't copy it. The link is {link}", kind: :error, duration: 0s)
  }
}
