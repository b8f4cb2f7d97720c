// A move points one arrow at another nearby box. It's written as the arrow that it makes.
import ./floor { Floor }
import ./memory { Memory, sweep }
import ./reach { Arrow, Node, is_reachable }

pub fn is_legal(floor: Floor, memory: Memory, move: Arrow) -> Bool {
  memory.arrows.any(arrow => arrow.shares_tail(move) and arrow.target != move.target)
    and memory.boxes.has(move.target)
    and move.target != move.owner
    and floor.is_near(move.owner, move.target)
}

// The legal moves of one arrow.
pub fn choices(floor: Floor, memory: Memory, arrow: Arrow) -> List<Arrow> {
  memory.boxes
    .map(target => Arrow { ..arrow, target })
    .filter(move => is_legal(floor, memory, move))
}

// The arrows as they are after a move, and before the janitor comes.
pub spec fn rewired(before: Memory, move: Arrow) -> [Arrow] {
  before.arrows.map(arrow => if arrow.owner == move.owner and arrow.field == move.field {
    move
  } else {
    arrow
  })
}

// Exactly the boxes that can still be reached survive a move, with their arrows.
pub spec fn is_outcome(before: Memory, move: Arrow, after: Memory) -> Bool {
  arrows = rewired(before, move)
  (every box: Node {
    after.boxes.has(box) == (before.boxes.has(box) and is_reachable(arrows, box))
  })
    and (every arrow: Arrow {
      after.arrows.has(arrow) == (arrows.has(arrow) and is_reachable(arrows, arrow.owner))
    })
}

pub fn outcome(before: Memory, move: Arrow) -> Memory {
  require before.boxes.has(move.target)
  claim is_outcome(before, move, result)

  sweep(before.boxes, before.arrows.map(arrow => if arrow.shares_tail(move) {
    move
  } else {
    arrow
  }))
}
