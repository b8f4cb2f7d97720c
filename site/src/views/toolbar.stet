// The buttons under the board, and the keys that do the same.
import icons { Icon }
import widgets/shortcuts { Command }
import ../levels/level { Level }
import ../play
import ../words

type Order = undo | start_over | hint | put_down

pub const commands: List<Command<Order>> = [
  Command { id: :undo, label: "Undo", keys: "u" },
  Command { id: :undo, label: "Undo", keys: "mod+z" },
  Command { id: :start_over, label: "Start over", keys: "shift+r" },
  Command { id: :hint, label: "Hint", keys: "h" },
  Command { id: :put_down, label: "Put the arrow back", keys: "escape" },
]

var listener = shortcuts.Listener()

pub fn press_key(event: KeyEvent) {
  order = @listener.press(event, commands) else return
  match order {
    :undo => play.undo()
    :start_over => play.start_over()
    :hint => if not event.repeat { play.ask_for_hint() }
    :put_down => play.put_down()
  }
}

pub view Toolbar(played: Level) {
  live moves = play.game.game.turns.size

  <div class="toolbar">
    <p class="tally">
      <b>{@moves.with_noun("move", "moves")}</b>" "
      <span class="muted">{words.par(played)}</span>
    </p>
    <button class="ghost" disabled={play.is_won} on.click={play.ask_for_hint()}>
      <Icon name={icons.lightbulb}/>"Hint"
    </button>
    <WaysBack/>
  </div>
}

pub view WaysBack() {
  <button
    class.primary={play.has_losses}
    disabled={play.game.game.turns.is_empty()}
    on.click={play.undo()}
  >
    <Icon name={icons.undo_2}/>"Undo"
  </button>
  <button disabled={play.game.game.turns.is_empty()} on.click={play.start_over()}>
    <Icon name={icons.rotate_ccw}/>"Start over"
  </button>
}
