// Moves, written as the assignments that a program would make. A program has no names for its
// boxes, so it has to get to each one from a handle.
import ./game { Turn }
import ./memory { Memory }
import ./reach { Arrow, Node, is_handle }

// A shortest chain from a handle to a node. It's empty for a handle, and none for a swept box.
pub fn chain_to(memory: Memory, node: Node) -> List<Arrow>? {
  reach.shortest_chains(memory.arrows).get(node)
}

// A chain as code, such as `p.next.left`.
pub fn expression(chain: [Arrow]) -> Text {
  chain
    .map(arrow => if is_handle(arrow.owner) { "{arrow.owner}" } else { ".{arrow.field.name}" })
    .join("")
}

pub fn assignment(turn: Turn) -> Text {
  to_owner = chain_to(turn.before, turn.move.owner) else panic("a move starts at a held node")
  to_target = chain_to(turn.before, turn.move.target) else panic("a move ends at a held box")
  "{expression(to_owner + [turn.move])} = {expression(to_target)}"
}

// The turns as a Python program.
pub fn program(turns: [Turn]) -> Text {
  var lines = List<Text>()
  for turn in turns {
    lines.push(assignment(turn))
    if not turn.swept.is_empty() {
      lines.push("# swept: {turn.swept.map(box => "{box}").join(" ")}")
    }
  }

  lines.join("\n")
}
