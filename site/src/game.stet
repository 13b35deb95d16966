// One puzzle, as it's being played.
import ./art/scene { Scene }
import ./chart { Chart }
import ./map { VillageMap }
import ./moves { NoClearWay }
import ./puzzle { Outcome, Puzzle, rumor }
import ./route { Refusal, Route }
import ./village { Spot }
import ./wording { sentence }

table explain(refusal: Refusal) -> Str {
  :no_lane         => "No lane runs that way."
  :crosses_itself  => "A rumor can't cross its own path."
  :already_arrived => "The Gazette is the last door. Back up to try another way."
}

pub view Game(puzzle: Puzzle) {
  var route = Route(puzzle.village())
  var notice = ""

  fn tap(spot: Spot) {
    @notice = ""
    moves.tap(edit @route, spot) catch e {
      @notice = match e {
        Refusal(refusal) => explain(refusal)
        NoClearWay(_) => "Your own line or someone's door is in the way."
      }
    }
  }

  <main>
    <p class="wanted">{sentence(puzzle.headline)}</p>
    <p class="rumor">{sentence(rumor(puzzle.fact, @route))}</p>
    <div class="latest"><Scene story={rumor(puzzle.fact, @route)}/></div>
    <VillageMap route={@route} chart={Chart(puzzle.village(), false)} on.tap={tap(value)}/>
    <p class="notice" role="status">{@notice}</p>
  </main>
}
