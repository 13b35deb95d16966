// Makes the player's moves, and keeps the hint or the complaint that goes with the line.
import ./challenge { Challenge }
import ./chart { Chart }
import ./keys { Order }
import ./moves { NoClearWay }
import ./prompts
import ./route { Refusal, Route }
import ./saved_trail { saved_trail }
import ./search { Hint }
import ./trail { Trail }
import ./village { Spot }

// `on.change` comes after each change to the line, before the page is drawn again.
pub helper gameplay(challenge: Challenge, on.change) {
  live trail = saved_trail(challenge.id(), challenge.puzzle.village())

  // The line was put back, by Redo or from an earlier visit.
  pub var is_restored = true
  pub var hint: Hint? = none

  // Why the latest move was refused, if it was.
  var complaint: Text? = none

  pub live route = @trail.route
  pub live can_redo = @trail.can_redo
  pub live is_unsaved = @trail.has_failed
  pub live has_won = challenge.puzzle.outcome(@route) == :scoop
  pub live prompt = prompts.next_step(challenge.puzzle, @route, @hint, @complaint)

  pub fn tap(spot: Spot) { try_move(line => moves.tap(edit line, spot)) }

  fn slide(spot: Spot) { try_move(line => moves.slide(edit line, spot)) }

  // A hand that wanders far from the line, or overshoots the last door, isn't scolded.
  pub fn sweep(spot: Spot) {
    is_overshoot = @route.has_arrived() and not @route.spots.has(spot)
    if @route.tip().distance(spot) == 1 and not is_overshoot { slide(spot) }
  }

  pub fn obey(order: Order, chart: Chart) {
    match order {
      :walk(heading) => slide(chart.beside(@route.tip(), heading))
      :hint => give_hint()
      :undo => tap(@route.spots[max(0, @route.spots.size - 2)])
      :redo => redo()
      :start_over => tap(@route.village.well)
    }
  }

  fn give_hint() {
    @complaint = none
    @hint = search.hint(challenge.puzzle, @route)
  }

  fn try_move(move: fn(edit Route) fails Refusal | NoClearWay) {
    var moved = copy @route
    @complaint = none
    move(edit moved) catch e {
      @complaint = match e {
        Refusal(refusal) => prompts.explain(refusal)
        NoClearWay(_) => prompts.no_clear_way
      }
    }

    if moved.spots == @route.spots { return }
    if @hint is some(advice) and not advice.outlasts(@route, moved) { @hint = none }
    change_line(is_restored: false, it => it.move_to(moved))
  }

  fn redo() {
    if not @can_redo { return }
    @complaint = none
    @hint = none
    change_line(is_restored: true, it => it.redo())
  }

  // Every change to the line comes through here.
  fn change_line(is_restored: Bool, make_change: fn(edit Trail)) {
    @trail.change(make_change)
    @is_restored = is_restored
    on.change()
  }
}
