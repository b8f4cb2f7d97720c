// A player's game, which has a goal, gives hints and earns stars.
import ./address
import ./hand
import ./levels/level { Level }
import ./order { Order }
import ./progress
import ./rules/attempt { Attempt }

// There's one just while a level is open.
pub var current: Attempt? = resume()

pub live is_won = @current?.is_won() == true
pub live has_losses = @current?.losses().is_empty() == false

task follow_level {
  restart on address.open_level

  @current = resume()
}

fn resume() -> Attempt? { progress.resume(try address.open_level) }

pub fn obey(order: Order, played: Level) {
  var attempt = @current else return
  match order {
    :move(move) => if not attempt.play(move) { return hand.tell(:too_far(move)) }
    :undo | :start_over if attempt.game.turns.is_empty() => return
    :undo => attempt.undo()
    :start_over => attempt = Attempt(played.puzzle)
    :hint => return give_hint(played, attempt)
  }

  progress.save(played, attempt)
  @current = attempt
}

// A hint puts the right arrow in the player's hand, and leaves the move to them.
fn give_hint(played: Level, attempt: Attempt) {
  hand.renew_first_click()

  // The search can take most of a second, so it isn't repeated. A hint that's showing is still
  // right, since any change to the floor or the hand clears it.
  if hand.notice is some(:hint(_, _)) { return }
  hint = played.hint(attempt) else return
  hand.put_down()
  if hint is :try_move(move, _)
      and attempt.game.memory.arrows.first_where(arrow => arrow.shares_tail(move)) is some(arrow) {
    hand.pick_up(arrow)
  }

  hand.tell(:hint(hint, is_roomy: played.is_roomy()))
}
