// What moving or renaming a piece does to the maker's game and goal. Nothing here is ever run.
import ../rules/floor { Floor }
import ../rules/game { Game, is_replay, turns_follow }
import ../rules/memory { Memory }
import ../rules/moves { is_allowed, is_outcome, rewired }
import ../rules/reach { Arrow, Node, is_chain, is_handle, is_reachable }
import ./draft { Draft }
import ./layout { Edit, Layout, Place }
import ./solution { rehearse }

part proofs/keeping

// After a piece is moved or renamed, the maker's game and their solution both replay through the
// same positions as before. So the goal is the same, and so is what each Undo brings back.
pub fn keeps_the_game(before: Draft, change: Edit) -> ProofOnly<Bool> {
  proved require change is :move(_) | :rename(_, _)
  claim result

  after = before.after(:change(change)) catch _ { return proof_only(true) }
  (old_floor, floor) = (before.start.floor(), after.start.floor())
  var trade = Trade { one: 'p', other: 'p' }
  if change is :rename(box, name) and after.start != before.start {
    trade = Trade { one: box, other: name }
    proof renaming_is_a_trade(before.start, after.start, box, name)
    proof renaming_carries_moves(
      before.start, after.start, old_floor, floor, before.moves, after.moves, box, name,
    )
    proof renaming_carries_moves(
      before.start, after.start, old_floor, floor, before.solution, after.solution, box, name,
    )
  }

  keeps_moves = replays_alike(before.start, after.start, before.moves, after.moves, trade)
  keeps_goal = replays_alike(before.start, after.start, before.solution, after.solution, trade)
  proof_only(keeps_moves and keeps_goal)
}

// Whether these moves replay through the same positions, before and after an edit.
fn replays_alike(
  start: Layout,
  changed: Layout,
  moves: [Arrow],
  kept: [Arrow],
  trade: Trade,
) -> ProofOnly<Bool> {
  proved require is_same_layout(start, changed, trade)
    and are_carried(moves, kept, start.floor(), changed.floor(), trade)
  claim result

  (before, after) = (rehearse(start, moves), rehearse(changed, kept))
  proof same_boxes_are_held(start.arrows, changed.arrows, trade)
  if before is some(game) {
    prove after is not none
    if after is some(again) {
      proof starts_agree(game.start, again.start, trade)
      proof turns_follow(game)
      proof games_agree(game, again, kept, game.turns.size, trade)
    }
  }

  proof_only(is_same_game(before, after, trade))
}

// A box's old name and its new one. No box had the new name, so renaming it is the same as trading
// the two, which is easier to reason about. If they're the same, nothing is renamed.
data Trade { one: Node, other: Node }

spec fn Trade.node(self, node: Node) -> Node {
  if node == @one { @other } else if node == @other { @one } else { node }
}

spec fn Trade.arrow(self, arrow: Arrow) -> Arrow {
  Arrow { owner: @node(arrow.owner), field: arrow.field, target: @node(arrow.target) }
}

spec fn are_same_arrows(before: [Arrow], after: [Arrow], trade: Trade) -> Bool {
  every arrow: Arrow { after.has(trade.arrow(arrow)) == before.has(arrow) }
}

spec fn is_same_position(before: Memory, after: Memory, trade: Trade) -> Bool {
  are_same_arrows(before.arrows, after.arrows, trade)
    and every box: Node { after.boxes.has(trade.node(box)) == before.boxes.has(box) }
}

// Every position that the game had is there again, after the same number of moves.
spec fn is_same_game(before: Game?, after: Game?, trade: Trade) -> Bool {
  game = before else return true
  after is some(again)
    and again.turns.size >= game.turns.size
    and every count in 0..=game.turns.size {
      is_same_position(game.position(count), again.position(count), trade)
    }
}
