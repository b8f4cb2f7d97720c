// A move points one arrow at another nearby box. It's written as the arrow that it makes.
import ./floor { Floor }
import ./memory { Memory, is_well_formed, sweep }
import ./reach { Arrow, Node, is_chain, is_reachable }

// A move takes an arrow that's there, and points it at another nearby box that's still on the
// floor. This shares no code with `is_legal`, so that a slip in one can't change both.
pub spec fn is_allowed(floor: Floor, memory: Memory, move: Arrow) -> Bool {
  (any arrow in memory.arrows {
    arrow.owner == move.owner and arrow.field == move.field and arrow.target != move.target
  })
    and (any box in memory.boxes {
      box == move.target and box != move.owner and floor.are_neighbors(move.owner, box)
    })
}

pub fn is_legal(floor: Floor, memory: Memory, move: Arrow) -> Bool {
  claim result == is_allowed(floor, memory, move)

  memory.arrows.any(arrow => arrow.shares_tail(move) and arrow.target != move.target)
    and memory.boxes.has(move.target)
    and move.target != move.owner
    and floor.is_near(move.owner, move.target)
}

// The legal moves of one arrow.
pub fn choices(floor: Floor, memory: Memory, arrow: Arrow) -> List<Arrow> {
  claim every move: Arrow {
    result.has(move)
      == (move.owner == arrow.owner
        and move.field == arrow.field
        and is_allowed(floor, memory, move))
  }

  memory.boxes
    .map(target => Arrow { ..arrow, target })
    .filter(move => is_legal(floor, memory, move))
}

// The legal moves of all the arrows.
pub fn all_choices(floor: Floor, memory: Memory) -> List<Arrow> {
  claim every move: Arrow { result.has(move) == is_allowed(floor, memory, move) }

  memory.arrows.flat_map(arrow => choices(floor, memory, arrow))
}

// The arrows as they are after a move, and before the janitor comes.
pub spec fn rewired(before: Memory, move: Arrow) -> [Arrow] {
  before.arrows.map(arrow => if arrow.owner == move.owner and arrow.field == move.field {
    move
  } else {
    arrow
  })
}

// Exactly the boxes that can still be reached survive a move, with their arrows.
pub spec fn is_outcome(before: Memory, move: Arrow, after: Memory) -> Bool {
  arrows = rewired(before, move)
  (every box: Node {
    after.boxes.has(box) == (before.boxes.has(box) and is_reachable(arrows, box))
  })
    and (every arrow: Arrow {
      after.arrows.has(arrow) == (arrows.has(arrow) and is_reachable(arrows, arrow.owner))
    })
}

// The moved arrow points where it was put, and is the only new one. Every other arrow stays as it
// was, unless its box was swept.
pub spec fn changes_one_arrow(before: Memory, move: Arrow, after: Memory) -> Bool {
  every arrow: Arrow {
    after.arrows.has(arrow)
      == if arrow.owner == move.owner and arrow.field == move.field {
        arrow.target == move.target
      } else {
        before.arrows.has(arrow) and after.holds(arrow.owner)
      }
  }
}

pub fn outcome(before: Memory, move: Arrow) -> Memory {
  proved require before.boxes.has(move.target)
  claim is_outcome(before, move, result)
  claim result.boxes == before.boxes.filter(box => result.boxes.has(box))
  claim if before.is_well_formed() and move.target != move.owner { result.is_well_formed() }

  proof rewiring_keeps_form(before, move)
  sweep(before.boxes, before.arrows.map(arrow => if arrow.shares_tail(move) {
    move
  } else {
    arrow
  }))
}

proof fn rewiring_keeps_form(before: Memory, move: Arrow) {
  require before.boxes.has(move.target)
  claim if before.is_well_formed() and move.target != move.owner {
    is_well_formed(rewired(before, move))
  }
}

pub proof fn only_one_arrow_changes(before: Memory, move: Arrow, after: Memory) {
  require is_outcome(before, move, after)
  require any arrow in before.arrows { arrow.owner == move.owner and arrow.field == move.field }
  claim changes_one_arrow(before, move, after)

  prove every chain: List<Arrow> {
    if is_chain(before.arrows, chain, move.owner) { after.holds(move.owner) }
  } by {
    chain_survives_as_far_as_the_move(before, move, after, chain, move.owner)
  }

  prove every node: Node {
    after.holds(node) == is_reachable(rewired(before, move), node)
  }
}

proof fn held_is_reachable(before: Memory, move: Arrow, after: Memory, node: Node) {
  require is_outcome(before, move, after)
  claim after.holds(node) == is_reachable(rewired(before, move), node)

  prove is_chain(rewired(before, move), [], node) == reach.is_handle(node)
}

// A move can only break a chain at its own arrow, so it never sweeps the box that owns that arrow.
proof fn chain_survives_as_far_as_the_move(
  before: Memory,
  move: Arrow,
  after: Memory,
  chain: [Arrow],
  end: Node,
) {
  require is_outcome(before, move, after)
  claim if is_chain(before.arrows, chain, end) { after.holds(end) or after.holds(move.owner) }

  if chain.last() is some(last) {
    chain_survives_as_far_as_the_move(before, move, after, chain[..chain.size - 1], last.owner)
    held_is_reachable(before, move, after, last.owner)
  }
}
