// Lays out one puzzle's page, and connects its parts.
import viewport
import widgets/shortcuts
import ./back_issues { BackIssues }
import ./cast { Cast }
import ./challenge { Challenge }
import ./chart { Chart }
import ./filing { cabinet }
import ./finale { Finale, celebration }
import ./gameplay { gameplay }
import ./gazette { FrontPage, PrintedPage }
import ./keys
import ./map { Drag, VillageMap }
import ./page_hold { Prop, page_hold }
import ./prompts
import ./puzzle { Puzzle, Retelling, journey, rumor }
import ./route { Route }
import ./sound
import ./story { Story }
import ./strip { FactPanel, RetellingPanel, Strip }
import ./tools { Tools }
import ./wins

const phone_width = 600

// `children` go above the game, so that its keys work while the focus is on one of them.
pub view Game(challenge: Challenge, files: cabinet, children: view()) {
  live puzzle = challenge.puzzle
  live play = gameplay(challenge, on.change: after_change())
  live hold = page_hold()

  var drag: Drag? = none
  var shows_finale = false
  var shows_issues = false
  var listener = shortcuts.Listener()

  live route = @play.route
  live chart = Chart(@puzzle.village(), viewport.width <= phone_width)
  live story = rumor(@puzzle.fact, @route)
  live retellings = journey(@puzzle.fact, @route)

  task gossip {
    restart on @retellings

    if @retellings.last() is some(retelling) { sound.mutter(retelling.teller) }
  }

  live _celebration = celebration(
    challenge,
    @play,
    is_dragging: @drag is not none,
    is_browsing: @shows_issues,
    on.finale: @shows_finale = true,
  )

  // This files a line from an earlier visit, and one that a drag has just let go of.
  task file_resting_line {
    run while @drag is none

    file_story()
  }

  // A drag that only brushes the last door files nothing.
  fn file_story() {
    if @drag is none and @route.has_arrived() { files.file(@route) }
  }

  fn after_change() {
    @hold.hold_here()
    file_story()
  }

  fn obey(order: keys.Order) { @play.obey(order, @chart) }

  <div on.keydown={if @listener.press(event, keys.commands) is some(order) { obey(order) }}>
    <div class="top">children()</div>
    <main class="game">
      <section class="wanted">
        <h2>"The headline you want"</h2>
        <FrontPage headline={@puzzle.headline} compared={@story}/>
      </section>
      <section class="latest">
        <h2>"The rumor so far"</h2>
        <LatestPanel fact={@puzzle.fact} retellings={@retellings}/>
      </section>
      <section class="board">
        <VillageTitle challenge={challenge}/>
        <VillageMap
          route={@route}
          chart={@chart}
          hint={@play.hint}
          drag={edit @drag}
          on.tap={@play.tap(value)}
          on.sweep={@play.sweep(value)}
        />
        <div class="prompt-room" data-longest={prompts.longest.words(@route)}>
          <p class="prompt" class.refused={@play.prompt is :refused(_)} role="status">
            {@play.prompt.words(@route)}
          </p>
        </div>
        <Tools
          is_at_well={@route.spots.size == 1}
          can_redo={@play.can_redo}
          has_won={@play.has_won}
          files={files}
          on.order={obey(value)}
          on.read={@shows_finale = true}
          on.browse={@shows_issues = true}
        />
        if @play.is_unsaved {
          <p class="unsaved" role="status">"This browser can't save your route."</p>
        } else if files.has_failed {
          <p class="unsaved" role="status">"This browser can't save your back issues."</p>
        }
      </section>
      <section class="cast">
        <h2>"Who lives here"</h2>
        <Cast
          villagers={@route.village.doorsteps.values()}
          tellers={@route.tellers()}
          story={@story}
        />
      </section>
      <section class="journey">
        <h2>"How it got about"</h2>
        <StripSoFar puzzle={@puzzle} route={@route}/>
      </section>
      <Prop hold={@hold}/>
      if @shows_finale {
        <Finale challenge={challenge} route={@route} on.close={@shows_finale = false}/>
      }
      if @shows_issues {
        <BackIssues challenge={challenge} files={files} on.close={@shows_issues = false}/>
      }
    </main>
  </div>
}

view VillageTitle(challenge: Challenge) {
  is_won = wins.has_won_challenge(challenge)
  label = wins.spoken_name(challenge.title(), is_won)

  // This takes the focus from the link that led here, so that the arrow keys work at once.
  <h2 tabindex="-1" autofocus class.won={is_won} aria-label={label}>{challenge.title()}</h2>
}

view LatestPanel(fact: Story, retellings: [Retelling]) {
  <div aria-live="polite">
    if retellings.last() is some(retelling) {
      <RetellingPanel key={retellings.size} retelling={retelling} number={retellings.size}/>
    } else {
      <FactPanel fact={fact}/>
    }
  </div>
}

view StripSoFar(puzzle: Puzzle, route: Route) {
  <Strip fact={puzzle.fact} retellings={journey(puzzle.fact, route)}>
    if route.has_arrived() {
      <PrintedPage story={rumor(puzzle.fact, route)} wanted={puzzle.headline}/>
    } else {
      <p class="unfinished">"To be continued…"</p>
    }
  </Strip>
}
