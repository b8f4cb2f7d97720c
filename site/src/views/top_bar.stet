import icons { Icon }
import ../progress
import ./level_picker { LevelPicker }

pub view TopBar() {
  var is_choosing = false

  <header class="top-bar">
    <h1><Icon name={icons.brush_cleaning}/>"Sweep What Nobody Holds"</h1>
    <span class="total muted wide-only">
      "{progress.total_stars} of {progress.possible_stars} stars"
    </span>
    <button on.click={@is_choosing = true}><Icon name={icons.layout_grid}/>"Levels"</button>
  </header>
  if @is_choosing { <LevelPicker on.close={@is_choosing = false}/> }
}
