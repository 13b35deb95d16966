// One puzzle, as it's being played.
import browser
import storage
import viewport
import widgets/shortcuts
import ./back_issues { BackIssues }
import ./cast { Cast }
import ./challenge { Challenge }
import ./chart { Chart }
import ./salvage { readable_corners }
import ./strip { FactPanel, RetellingPanel, Strip }
import ./filing { cabinet }
import ./finale { Finale }
import ./gazette { FrontPage }
import ./keys
import ./map { Drag, VillageMap }
import ./moves { NoClearWay }
import ./prompts
import ./puzzle { Puzzle, Retelling, journey, rumor }
import ./route { Refusal, Route }
import ./search { Hint }
import ./sound
import ./story { Story }
import ./tools { Tools }
import ./trail { Trail }
import ./village { Spot }
import ./wins

const phone_width = 600

// `children` go above the game, so that its keys work while the focus is on one of them.
pub view Game(challenge: Challenge, files: cabinet, children: view()) {
  live puzzle = challenge.puzzle

  // Each village and each dare has its own slots, so that two tabs can't overwrite each other's.
  // The usual notice of a failed save would cover a phone's map at every step.
  live saved_line = storage.slot(
    "route-{challenge.id()}",
    List<Spot>(),
    from_text: readable_corners,
    shows_notice: false,
  )

  live saved_drawn = storage.slot(
    "drawn-{challenge.id()}",
    List<Spot>(),
    from_text: readable_corners,
    shows_notice: false,
  )

  var trail = Trail(@puzzle.village(), @saved_line.value, @saved_drawn.value)

  // The line was put back, by Redo or from an earlier visit.
  var is_restored = true

  // Why the latest move was refused, if it was.
  var complaint: Text? = none
  var hint: Hint? = none
  var drag: Drag? = none
  var shows_finale = false
  var shows_issues = false
  var listener = shortcuts.Listener()

  // How far down the page was scrolled when the line last changed.
  var scrolled = 0.0

  live route = @trail.route
  live chart = Chart(@puzzle.village(), viewport.width <= phone_width)
  live story = rumor(@puzzle.fact, @route)
  live retellings = journey(@puzzle.fact, @route)
  live has_won = @puzzle.outcome(@route) == :scoop
  live prompt = prompts.next_step(@puzzle, @route, @hint, @complaint)

  task gossip {
    restart on @retellings

    if @retellings.last() is some(retelling) { sound.mutter(retelling.teller) }
  }

  task celebrate {
    run while @has_won

    // A drag that only brushes the last door hasn't won yet.
    await until @drag is none
    wins.record_win(challenge)

    // A win that was put back isn't news.
    if @is_restored { return }
    sound.fanfare()
    await sleep(600ms)

    // A new drag could go on changing the route behind the comic, and a back issue would be
    // printed along with it.
    await until @drag is none and not @shows_issues
    @shows_finale = true
  }

  // This files a line from an earlier visit, and one that a drag has just let go of.
  task file_resting_line {
    run while @drag is none

    file_story()
  }

  // A drag that only brushes the last door files nothing.
  fn file_story() {
    if @drag is none and @route.has_arrived() { files.file(@route) }
  }

  fn give_hint() {
    @complaint = none
    @hint = search.hint(@puzzle, @route)
  }

  // Every change to the route but Redo comes through here.
  fn try_move(move: fn(edit Route) fails Refusal | NoClearWay) {
    var moved = copy @route
    @complaint = none
    move(edit moved) catch e {
      @complaint = match e {
        Refusal(refusal) => prompts.explain(refusal)
        NoClearWay(_) => prompts.no_clear_way
      }
    }

    if moved.spots == @route.spots { return }
    if @hint is some(advice) and not advice.outlasts(@route, moved) { @hint = none }
    @trail.move_to(moved)
    @is_restored = false
    hold_page()
    save()
  }

  fn redo() {
    if not @trail.can_redo() { return }
    @complaint = none
    @hint = none
    @trail.redo()
    @is_restored = true
    hold_page()
    save()
  }

  // A shorter strip makes a shorter page, which the browser would have to scroll back.
  fn hold_page() { @scrolled = window.scroll_y.ceil() }

  // Both are saved every time, so that one tab's line is never paired with another's Redo.
  fn save() {
    @saved_line.set(@trail.route.spots)
    @saved_drawn.set(@trail.last_drawn.spots)
    file_story()
  }

  fn tap(spot: Spot) { try_move(line => moves.tap(edit line, spot)) }

  fn slide(spot: Spot) { try_move(line => moves.slide(edit line, spot)) }

  // A hand that wanders far from the line, or overshoots the last door, isn't scolded.
  fn sweep(spot: Spot) {
    is_overshoot = @route.has_arrived() and not @route.spots.has(spot)
    if @route.tip().distance(spot) == 1 and not is_overshoot { slide(spot) }
  }

  fn obey(order: keys.Order) {
    match order {
      :walk(heading) => slide(@chart.beside(@route.tip(), heading))
      :hint => give_hint()
      :undo => tap(@route.spots[max(0, @route.spots.size - 2)])
      :redo => redo()
      :start_over => tap(@route.village.well)
    }
  }

  <div on.keydown={if @listener.press(event, keys.commands) is some(order) { obey(order) }}>
    <div class="top">children()</div>
    <main class="game">
      <section class="wanted">
        <h2>"The headline you want"</h2>
        <FrontPage headline={@puzzle.headline} compared={@story}/>
      </section>
      <section class="latest">
        <h2>"The rumor so far"</h2>
        <LatestPanel fact={@puzzle.fact} retellings={@retellings}/>
      </section>
      <section class="board">
        <VillageTitle challenge={challenge}/>
        <VillageMap
          route={@route}
          chart={@chart}
          hint={@hint}
          drag={edit @drag}
          on.tap={tap(value)}
          on.sweep={sweep(value)}
        />
        <div class="prompt-room" data-longest={prompts.longest.words(@route)}>
          <p class="prompt" class.refused={@prompt is :refused(_)} role="status">
            {@prompt.words(@route)}
          </p>
        </div>
        <Tools
          is_at_well={@route.spots.size == 1}
          can_redo={@trail.can_redo()}
          has_won={@has_won}
          files={files}
          on.order={obey(value)}
          on.read={@shows_finale = true}
          on.browse={@shows_issues = true}
        />
        if @saved_line.has_failed or @saved_drawn.has_failed {
          <p class="unsaved" role="status">"This browser can't save your route."</p>
        } else if files.has_failed {
          <p class="unsaved" role="status">"This browser can't save your back issues."</p>
        }
      </section>
      <section class="cast">
        <h2>"Who lives here"</h2>
        <Cast
          villagers={@route.village.doorsteps.values()}
          tellers={@route.tellers()}
          story={@story}
        />
      </section>
      <section class="journey">
        <h2>"How it got about"</h2>
        <StripSoFar puzzle={@puzzle} route={@route}/>
      </section>
      <div class="prop" style.top="{@scrolled}px"></div>
      if @shows_finale {
        <Finale challenge={challenge} route={@route} on.close={@shows_finale = false}/>
      }
      if @shows_issues {
        <BackIssues challenge={challenge} files={files} on.close={@shows_issues = false}/>
      }
    </main>
  </div>
}

view VillageTitle(challenge: Challenge) {
  is_won = wins.has_won_challenge(challenge)
  label = wins.spoken_name(challenge.title(), is_won)

  // This takes the focus from the link that led here, so that the arrow keys work at once.
  <h2 tabindex="-1" autofocus class.won={is_won} aria-label={label}>{challenge.title()}</h2>
}

view LatestPanel(fact: Story, retellings: [Retelling]) {
  <div aria-live="polite">
    if retellings.last() is some(retelling) {
      <RetellingPanel key={retellings.size} retelling={retelling} number={retellings.size}/>
    } else {
      <FactPanel fact={fact}/>
    }
  </div>
}

view StripSoFar(puzzle: Puzzle, route: Route) {
  outcome = puzzle.outcome(route)

  <Strip fact={puzzle.fact} retellings={journey(puzzle.fact, route)}>
    if outcome == :on_its_way {
      <p class="unfinished">"To be continued…"</p>
    } else {
      stamp = if outcome == :scoop { "Scoop!" } else { "Misprint" }
      <FrontPage headline={rumor(puzzle.fact, route)} compared={puzzle.headline} stamp={stamp}/>
    }
  </Strip>
}
