// The buttons under the map.
import icons { Icon }
import ./filing { cabinet }
import ./help { Help }
import ./keys { Order }
import ./sound

pub view Tools(
  is_at_well: Bool,
  can_redo: Bool,
  has_won: Bool,
  files: cabinet,
  on.order: Order,
  on.read,
  on.browse,
) {
  var shows_help = false

  <div class="tools">
    <div class="edits">
      <button disabled={is_at_well} on.click={on.order(:undo)}>
        <Icon name={icons.undo_2}/>"Undo"
      </button>
      <button disabled={not can_redo} on.click={on.order(:redo)}>
        <Icon name={icons.redo_2}/>"Redo"
      </button>
      <button disabled={is_at_well} on.click={on.order(:start_over)}>
        <Icon name={icons.rotate_ccw}/>"Start over"
      </button>
    </div>
    <div class="others">
      if has_won {
        <button class="primary" on.click={on.read()}>"Read all about it"</button>
      } else {
        <button on.click={on.order(:hint)}><Icon name={icons.ear}/>"Hint"</button>
      }
      <button on.click={on.browse()}>
        <Icon name={icons.newspaper}/>"Back issues ({files.issues.size} of {files.total})"
      </button>
      <div class="asides">
        <button class="ghost" on.click={@shows_help = true}>"How to play"</button>
        <button
          class="ghost icon"
          aria-label="Sound"
          aria-pressed={sound.is_on}
          on.click={sound.toggle()}
        >
          <Icon name={if sound.is_on { icons.volume_2 } else { icons.volume_x }}/>
        </button>
      </div>
    </div>
  </div>
  if @shows_help { <Help on.close={@shows_help = false}/> }
}
