// What a level asks: where its nodes stand, the memory that it starts with, and the goal.
import ./floor { Floor }
import ./memory { Memory }
import ./reach { Arrow, is_reachable }

pub type Puzzle { pub readonly floor: Floor, pub readonly start: Memory, pub readonly goal: Memory }

// A mistake in how a start or a goal was written.
pub type Flaw = unreachable(Arrow)

pub fn Puzzle.new(floor: Floor, start: [Arrow], goal: [Arrow]) -> Puzzle {
  claim succeeds == (is_flawless(start) and is_flawless(goal))

  // Nothing that was written is left out, and nothing is added.
  claim if succeeds { result.start.arrows == start and result.goal.arrows == goal }

  Puzzle { floor, start: as_written(start), goal: as_written(goal) }
}

spec fn is_flawless(arrows: [Arrow]) -> Bool {
  every arrow in arrows { is_reachable(arrows, arrow.owner) }
}

// A Memory never holds garbage, so a mistyped part would otherwise be swept without a word.
fn as_written(arrows: [Arrow]) -> Memory {
  claim succeeds == is_flawless(arrows)
  claim if succeeds { result.arrows == arrows }

  kept = Memory(arrows)
  if arrows.first_where(arrow => not kept.arrows.has(arrow)) is some(arrow) {
    fail Flaw.unreachable(arrow)
  }

  kept
}
