// The village from above, with the route on it.
import ./art/buildings { GazetteOffice, House, Newspaper, Scenery, Well }
import ./art/portraits { Bust }
import ./chart { Chart, Point }
import ./prompts { grid_name, spot_name }
import ./route { Route }
import ./search { Hint }
import ./village { Spot, Village }

// The pointer that's drawing, and where it was last seen.
pub data Drag { pointer: Int, at: Point }

pub view VillageMap(
  route: Route,
  chart: Chart,
  hint: Hint?,
  edit drag: Drag?,
  on.tap: Spot,
  on.sweep: Spot,
) {
  live spots = route.village.spots()
  live open_steps = route.open_steps()

  fn press(event: PointerEvent, spot: Spot) {
    is_second_finger = event.touch and @drag is not none
    if event.button != 0 or is_second_finger { return }
    @drag = Drag { pointer: event.id, at: chart.point(spot) }
    on.tap(spot)
  }

  fn follow(event: PointerEvent) {
    last = @drag else return
    if event.id != last.pointer { return }
    scale = chart.width() / event.width
    at = Point { x: event.x * scale, y: event.y * scale }
    for spot in chart.spots_along(@spots, last.at, at) { on.sweep(spot) }
    @drag = Drag { pointer: event.id, at }
  }

  fn release(event: PointerEvent) {
    if @drag?.pointer == event.id { @drag = none }
  }

  // A button that's let go in another window is never reported.
  task release_on_blur {
    loop {
      await Window.wait_for(["blur"])
      @drag = none
    }
  }

  <div
    class="map"
    role="group"
    aria-label="The village"
    on.pointermove={follow(event)}
    on.pointerup={release(event)}
    on.pointercancel={release(event)}
  >
    <svg class="ink" viewBox="0 0 {chart.width()} {chart.height()}" aria-hidden="true">
      <Lanes village={route.village} chart={chart}/>
      for spot in @spots key (spot.column, spot.row) {
        <g transform="translate({chart.point(spot).pair()})">
          <Plot route={route} spot={spot} on.knock={on.tap(spot)}/>
        </g>
      }
      if @drag is some(drag) and not route.has_arrived() {
        <path class="leash" d="M{chart.point(route.tip()).pair()} L{drag.at.pair()}"/>
      }
      <path class="route-edge" d={chart.path(route.spots)}/>
      <path class="route" d={chart.path(route.spots)}/>
      <path class="route-flow" d={chart.path(route.spots)}/>
      if hint is some(step) {
        <path class="hint-lane" d={chart.path([step.from, step.to])}/>
        <circle class="hint-ring" r="44" transform="translate({chart.point(step.to).pair()})"/>
      }
      for spot in @spots key (spot.column, spot.row) {
        <g transform="translate({chart.point(spot).pair()})">
          <Corner route={route} spot={spot} is_open={@open_steps.has(spot)}/>
          if (hint?.from == spot or hint?.to == spot) and route.village.is_plain_corner(spot) {
            <text class="label" y="9">{grid_name(spot)}</text>
          }
        </g>
      }
    </svg>
    for spot in @spots key (spot.column, spot.row) {
      point = chart.point(spot)
      // The empty handler keeps a drag going outside the map. A pointer's click is ignored, since
      // it comes at the end of a drag too, but a key's or a screen reader's counts.
      <button
        class="spot plain"
        aria-label={spot_name(route.village, spot)}
        aria-pressed={route.spots.has(spot)}
        tabindex={if @open_steps.has(spot) { 0 } else { -1 }}
        style.left="{100.0 * point.x / chart.width()}%"
        style.top="{100.0 * point.y / chart.height()}%"
        on.pointerdown={press(event, spot)}
        on.pointermove={}
        on.click={if event.click_count == 0 { on.tap(spot) }}
      ></button>
    }
  </div>
}

view Lanes(village: Village, chart: Chart) {
  live outline = village.lanes.map(lane => chart.path([lane.from, lane.to])).join(" ")

  <path class="lane-edge" d={@outline}/>
  <path class="lane" d={@outline}/>
}

// The land beside a corner.
view Plot(route: Route, spot: Spot, on.knock) {
  if route.village.doorsteps.get(spot) is some(villager) {
    <g class="house" role="presentation" class.lit={route.spots.has(spot)} on.click={on.knock()}>
      <House villager={villager}/>
    </g>
  } else if spot == route.village.last_door {
    <g class="house" role="presentation" class.lit={route.has_arrived()} on.click={on.knock()}>
      <GazetteOffice/>
    </g>
  } else {
    <Scenery kind={3 * spot.column + 5 * spot.row + route.village.lanes.size}/>
  }
}

view Corner(route: Route, spot: Spot, is_open: Bool) {
  village = route.village
  resident = village.doorsteps.get(spot)
  is_plain = village.is_plain_corner(spot)
  radius = if is_plain { 17 } else { 38 }

  if is_open { <circle class="open" r={radius}/> }
  if spot == route.tip() { <circle class="tip" r={radius + 4}/> }
  if resident is some(villager) {
    turn = route.turn(spot)
    <g class="teller" class.told={turn is not none}>
      <g transform="scale(.58)"><Bust villager={villager}/></g>
    </g>
    if turn is some(number) {
      <circle class="dot" cx="-24" cy="22" r="12"/>
      <text class="turn" x="-24" y="27.5">"{number}"</text>
    }
  } else if not is_plain {
    if spot == village.well and route.spots.size == 1 { <text class="label" y="-50">"Start"</text> }
    <g transform="scale(.58)">
      if spot == village.well { <Well/> } else { <Newspaper/> }
    </g>
  } else if spot == route.tip() {
    <circle class="dot" r="12"/>
  }
}
