// The front pages that the player has printed in this village.
import widgets/dialog
import ./archive { Issue }
import ./filing { cabinet }
import ./gazette { PrintedPage }
import ./puzzle { Puzzle }

pub view BackIssues(puzzle: Puzzle, files: cabinet, on.close) {
  <dialog.Dialog class="back-issues" aria-label="Back issues" on.close={on.close()}>
    <header>
      <h2>"Back issues"</h2>
      if files.issues.size == files.total {
        <p class="tally complete">"You've printed them all!"</p>
      } else {
        <p class="tally">
          "{files.issues.size} of {files.total}. Each story that reaches the Gazette is filed here."
        </p>
      }
    </header>
    <ol>
      for i, issue in files.issues key i {
        <li><PrintedPage story={issue.story} wanted={puzzle.headline}/></li>
      }
    </ol>
    <footer><button on.click={on.close()}>"Close"</button></footer>
  </dialog.Dialog>
}
