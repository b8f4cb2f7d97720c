// What clicks and keys do to the game on the floor. Only `game` and `give` know whose it is.
import ./address
import ./hand
import ./maker
import ./order { Order }
import ./player
import ./rules/game { Game }
import ./rules/reach { Arrow, Node, is_handle }
import ./workshop

pub live game: Game? = match address.scene {
  :playing(_) => player.current?.game
  :setting_goal => workshop.rehearsal
  :laying_out | :broken_link => none
}

pub fn give(order: Order) {
  if order is not :hint { hand.put_down() }
  match address.scene {
    :playing(played) => player.obey(order, played)
    :setting_goal => maker.obey(order)
    :laying_out | :broken_link => {}
  }
}

pub live targets: List<Node> = match (@game, hand.arrow) {
  (some(game), some(arrow)) => game.targets(arrow)
  else => []
}

pub fn pick_up(arrow: Arrow) {
  if not player.is_won and @game?.memory.arrows.has(arrow) == true { hand.pick_up(arrow) }
}

// A click on a node picks up its arrow, or else points the one in hand at it.
pub fn touch(node: Node) {
  if player.is_won { return }
  if hand.arrow is some(arrow) and node != arrow.owner and not is_handle(node) {
    point_at(node)
    return
  }

  if hand.arrow?.owner == node and hand.spend_first_click() { return }

  // A second click on the owner changes to its other arrow, if it has two.
  own = @game?.memory.arrows_from(node) else return
  if own.first_where(arrow => arrow != hand.arrow) is some(arrow) {
    pick_up(arrow)
  } else {
    hand.put_down()
    if own.is_empty() { hand.tell(:no_arrow(node)) }
  }
}

// A click on a tail takes its arrow. A hinted arrow starts there, so that can be the first click.
pub fn touch_tail(arrow: Arrow) {
  if hand.arrow == arrow and hand.spend_first_click() { return }
  pick_up(arrow)
}

pub fn point_at(target: Node) {
  arrow = hand.arrow else return
  if target == arrow.target { hand.put_down() } else { give(:move(Arrow { ..arrow, target })) }
}
