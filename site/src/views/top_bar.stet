import icons { Icon }
import ../progress
import ./help { Help }
import ./level_picker { LevelPicker }
import ./maker/beginning { Beginning }

pub view TopBar() {
  var is_choosing = false
  var is_making = false
  var is_reading = false

  <header class="top-bar">
    <h1><Icon name={icons.brush_cleaning}/>"Sweep What Nobody Holds"</h1>
    <span class="total muted wide-only">
      "{progress.total_stars} of {progress.possible_stars} stars"
    </span>
    <button class="ghost icon" aria-label="Help" on.click={@is_reading = true}>
      <Icon name={icons.circle_question_mark}/>
    </button>
    <button aria-label="Make a level" on.click={@is_making = true}>
      <Icon name={icons.pencil_ruler}/><span class="wide-only">"Make a level"</span>
    </button>
    <button on.click={@is_choosing = true}><Icon name={icons.layout_grid}/>"Levels"</button>
  </header>
  if @is_reading { <Help on.close={@is_reading = false}/> }
  if @is_making { <Beginning on.close={@is_making = false}/> }
  if @is_choosing { <LevelPicker on.close={@is_choosing = false}/> }
}
