// The buttons under the board, and the keys that do the same.
import icons { Icon }
import widgets/shortcuts { Command }
import ../hand
import ../levels/level { Level }
import ../play
import ../player
import ../words

type Shortcut = undo | start_over | hint | put_down

pub const commands: List<Command<Shortcut>> = [
  Command { id: :undo, label: "Undo", keys: "u" },
  Command { id: :undo, label: "Undo", keys: "mod+z" },
  Command { id: :start_over, label: "Start over", keys: "shift+r" },
  Command { id: :hint, label: "Hint", keys: "h" },
  Command { id: :put_down, label: "Put the arrow back", keys: "escape" },
]

var listener = shortcuts.Listener()

pub fn press_key(event: KeyEvent) {
  shortcut = @listener.press(event, commands) else return
  match shortcut {
    :undo => play.give(:undo)
    :start_over => play.give(:start_over)
    :hint => if not event.repeat { play.give(:hint) }
    :put_down => hand.put_down()
  }
}

pub view Toolbar(played: Level, moves: Int) {
  <div class="toolbar">
    <p class="tally">
      <b>{moves.with_noun("move", "moves")}</b>" "
      <span class="muted">{words.par(played)}</span>
    </p>
    <button class="ghost" disabled={player.is_won} on.click={play.give(:hint)}>
      <Icon name={icons.lightbulb}/>"Hint"
    </button>
    <WaysBack has_moves={moves > 0}/>
  </div>
}

pub view WaysBack(has_moves: Bool) {
  <button class.primary={player.has_losses} disabled={not has_moves} on.click={play.give(:undo)}>
    <Icon name={icons.undo_2}/>"Undo"
  </button>
  <button disabled={not has_moves} on.click={play.give(:start_over)}>
    <Icon name={icons.rotate_ccw}/>"Start over"
  </button>
}
