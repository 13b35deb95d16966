// By the Time It Arrives: walk a dull fact through a village, and have it arrive as a headline.
import router
import widgets/toasts
import widgets/tooltips
import ./challenge { Challenge }
import ./edition { Edition }
import ./filing
import ./game { Game }
import ./masthead { Masthead }
import ./sound
import ./speaker { Speaker, WebAudio }
import ./wins

with Speaker = WebAudio {}

// So sound.play's claim covers every note on the page.
claim never uses Speaker.play except [sound.play]

// This is fixed as the page loads, so that a win doesn't whisk the player off to the next tale.
var opening_tale = wins.first_unwon_tale() else Edition.tale(1)

live linked = Edition.from_id(router.query("village") else @opening_tale.id())
live current = @linked else @opening_tale
live own = Challenge(@current)

// A dare means nothing without its village.
live asked: Challenge? = match router.query("dare") {
  none => @own
  some(words) if router.query("village") is not none and @linked is not none => @own.dared(words)
  some(_) => none
}

live challenge = @asked else @own

view Layout(children: view()) {
  <div class="page light">
    children()
    <toasts.ToastList/>
    <tooltips.Tooltips/>
  </div>
}

view Page() at "/" in Layout { <CurrentGame/> }

view IndexPage() at "/index.html" in Layout { <CurrentGame/> }

view CurrentGame() {
  <title>"By the Time It Arrives · {@challenge.title()}"</title>
  <VillageGame key={@current.id()}/>
}

// A village and all its dares share their back issues, even those that couldn't be saved.
view VillageGame() {
  live files = filing.cabinet(@current.id(), @own.puzzle)

  <Game key={@challenge.id()} challenge={@challenge} files={@files}>
    <Masthead current={if @challenge.is_dare() { none } else { @current }}/>
    if @linked is none {
      <p class="alert warning" role="alert">
        "That link got garbled on the way. Here's another village."
      </p>
    } else if @asked is none {
      <p class="alert warning" role="alert">
        "That dare got garbled on the way. Here's the village's own puzzle."
      </p>
    }
  </Game>
}
