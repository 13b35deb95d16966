// By the Time It Arrives: walk a dull fact through a village, and have it arrive as a headline.
import router
import widgets/toasts
import widgets/tooltips
import ./edition { Edition }
import ./filing
import ./game { Game }
import ./masthead { Masthead }
import ./progress
import ./sound
import ./speaker { Speaker, WebAudio }

with Speaker = WebAudio {}

// So sound.play's claim covers every note on the page.
claim never uses Speaker.play except [sound.play]

// This is fixed as the page loads, so that a win doesn't whisk the player off to the next tale.
var opening_tale = progress.first_unwon_tale() else Edition.tale(1)

live linked = Edition.from_id(router.query("village") else @opening_tale.id())
live current = @linked else @opening_tale
live puzzle = @current.puzzle()

view Layout(children: view()) {
  <div class="page light">
    children()
    <toasts.ToastList/>
    <tooltips.Tooltips/>
  </div>
}

view Page() at "/" in Layout { <CurrentGame/> }

view IndexPage() at "/index.html" in Layout { <CurrentGame/> }

view CurrentGame() {
  <title>"By the Time It Arrives · {@current.title()}"</title>
  <VillageGame key={@current.id()}/>
}

view VillageGame() {
  live files = filing.cabinet(@current.id(), @puzzle)

  <Game edition={@current} puzzle={@puzzle} files={@files}>
    <Masthead current={@current}/>
    if @linked is none {
      <p class="alert warning" role="alert">
        "That link got garbled on the way. Here's another village."
      </p>
    }
  </Game>
}
