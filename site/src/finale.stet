// The reward for a win: the whole journey as a comic, to read, print or pass on.
import browser
import icons { Icon }
import widgets/dialog
import widgets/toasts
import ./comic { Strip }
import ./edition { Edition, tale_count }
import ./gazette { FrontPage }
import ./masthead { visit_made_up }
import ./progress
import ./puzzle { Puzzle, Retelling }
import ./wording { sentence }

pub view Finale(edition: Edition, puzzle: Puzzle, retellings: [Retelling], on.close) {
  // The fact and the front page have panels too. A long strip is split into two even rows.
  panels = retellings.size + 2
  per_row = if panels <= 5 { panels } else { panels.ceil_div(2) }

  <dialog.Dialog class="finale" aria-label="Scoop" on.close={on.close()}>
    <header>
      <h2>"Stop the presses!"</h2>
      <p>"{edition.title()}. It took {retellings.size} doorsteps, and nobody thinks they lied."</p>
      if edition is :tale(_) and progress.first_unwon_tale() is none {
        <p class="all-told">"You've won all ten tales! There's a new village every day."</p>
      }
    </header>
    <div class="pages" style.--per-row={per_row}>
      <Strip fact={puzzle.fact} retellings={retellings}>
        <FrontPage headline={puzzle.headline} compared={puzzle.headline} stamp="Scoop!"/>
      </Strip>
    </div>
    <footer>
      <button on.click={on.close()}>"Close"</button>
      <button on.click={Window.print()}><Icon name={icons.printer}/>"Print"</button>
      <button on.click={await copy_dare(edition, puzzle)}>
        <Icon name={icons.link}/>"Dare a friend"
      </button>
      if next_tale(edition) is some(tale) {
        <a class="button primary" href={tale.link()} autofocus>"Next tale"</a>
      } else {
        scale = if edition is :made_up(same, _) { same } else { :village }
        <button class="primary" autofocus on.click={visit_made_up(scale)}>"Another village"</button>
      }
    </footer>
  </dialog.Dialog>
}

fn next_tale(edition: Edition) -> Edition? {
  :tale(number) = edition else return none
  if number < tale_count { Edition.tale(number + 1) } else { progress.first_unwon_tale() }
}

// The dare gives away the two ends of the story, but not the route.
fn copy_dare(edition: Edition, puzzle: Puzzle) {
  link = "{window.origin}{edition.link()}"
  dare = """
    It left the well as “{sentence(puzzle.fact)}.”
    It arrived as “{sentence(puzzle.headline)}.”
    Can you work out how? {link}
    """
  if await Clipboard.write(dare) {
    toasts.show("Copied, with a link. Pass it on!", kind: :success)
  } else {
    toasts.show("This browser wouldn't copy it. The link is {link}", kind: :error, duration: 0s)
  }
}
