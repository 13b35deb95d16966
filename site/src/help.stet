import widgets/dialog
import widgets/shortcuts
import ./keys

pub view Help(on.close) {
  <dialog.Dialog class="help" aria-label="How to play" on.close={on.close()}>
    <h2>"How to start a rumor"</h2>
    <ol>
      <li>"A dull fact leaves the well. You want it to reach the Gazette as the headline."</li>
      <li>
        "Drag along the lanes, or tap where to go next. Your line can't touch or cross itself."
      </li>
      <li>
        "Each face on your line is a doorstep. That villager retells the story once, just as their card says, so the order matters."
      </li>
      <li>
        "Tap a corner of your line, or retrace it, to back up. Any route that prints the headline wins."
      </li>
      <li>"Redo puts back all that you've rubbed out since you last drew a lane."</li>
      <li>
        "Every story that reaches the Gazette is kept in Back issues, even a misprint. Choose a front page there to read or print its comic."
      </li>
      <li>
        "“Dare a friend” copies a link that wants that story as the headline, and keeps your route a secret."
      </li>
    </ol>
    <shortcuts.Sheet class="wide-only" commands={keys.commands}/>
    <footer><button class="primary" on.click={on.close()}>"Got it"</button></footer>
  </dialog.Dialog>
}
