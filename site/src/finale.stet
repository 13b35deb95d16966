// What follows a win: its tick, the fanfare, its comic, and the way on to another village.
import ./challenge { Challenge }
import ./comic { Comic }
import ./edition { Edition, tale_count }
import ./gameplay { gameplay }
import ./route { Route }
import ./sound
import ./visits { visit_random }
import ./wins

// Records each win, and says when its Finale is due. `is_browsing` means that the back issues are
// open.
pub helper celebration(
  challenge: Challenge,
  play: gameplay,
  is_dragging: Bool,
  is_browsing: Bool,
  on.finale,
) {
  task celebrate {
    run while play.has_won

    // A drag that only brushes the last door hasn't won yet.
    await until not is_dragging
    wins.record_win(challenge)

    // A win that was put back isn't news.
    if play.is_restored { return }
    sound.fanfare()
    await sleep(600ms)

    // A new drag could go on changing the route behind the comic, and a back issue would be
    // printed along with it.
    await until not is_dragging and not is_browsing
    on.finale()
  }
}

const all_told = "You've won all ten tales! There's a new village every day."

pub view Finale(challenge: Challenge, route: Route, on.close) {
  edition = challenge.edition
  is_tale = edition is :tale(_) and not challenge.is_dare()
  is_all_told = is_tale and wins.first_unwon_tale() is none

  <Comic
    challenge={challenge}
    route={route}
    label="Scoop"
    heading="Stop the presses!"
    way_out="Close"
    cheer={if is_all_told { all_told } else { none }}
    on.close={on.close()}
  >
    if challenge.is_dare() {
      <a class="button primary" href={edition.link()} autofocus>"Play the village's own puzzle"</a>
    } else if next_tale(edition) is some(tale) {
      <a class="button primary" href={tale.link()} autofocus>"Next tale"</a>
    } else {
      scale = if edition is :random(same, _) { same } else { :village }
      <button class="primary" autofocus on.click={visit_random(scale)}>"Another village"</button>
    }
  </Comic>
}

fn next_tale(edition: Edition) -> Edition? {
  :tale(number) = edition else return none
  if number < tale_count { Edition.tale(number + 1) } else { wins.first_unwon_tale() }
}
