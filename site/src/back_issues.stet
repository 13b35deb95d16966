// The front pages that the player has printed in this village.
import widgets/dialog
import ./archive { Issue }
import ./challenge { Challenge }
import ./comic { Comic }
import ./filing { cabinet }
import ./gazette { PrintedPage }
import ./route { retrace }

pub view BackIssues(challenge: Challenge, files: cabinet, on.close) {
  var chosen: Issue? = none

  <dialog.Dialog class="back-issues" aria-label="Back issues" on.close={on.close()}>
    <header>
      <h2>"Back issues"</h2>
      if files.issues.size == files.total {
        <p class="tally complete">"You've printed them all!"</p>
      } else {
        <p class="tally">
          "{files.issues.size} of {files.total}. Each story that reaches the Gazette is filed here."
        </p>
      }
    </header>
    <ol>
      for i, issue in files.issues key i {
        <li>
          <button class="plain" on.click={@chosen = issue}>
            <PrintedPage story={issue.story} wanted={challenge.puzzle.headline}/>
          </button>
        </li>
      }
    </ol>
    <footer><button on.click={on.close()}>"Close"</button></footer>
  </dialog.Dialog>

  // The list stays open underneath, so that it keeps its place and its focus.
  if @chosen is some(issue) {
    <Comic
      challenge={challenge}
      route={retrace(challenge.puzzle.village(), issue.spots)}
      label="Back issue"
      heading="From the back issues"
      way_out="Back to the list"
      on.close={@chosen = none}
    />
  }
}
