// What a level asks: where its nodes stand, the memory that it starts with, and the goal.
import ./floor { Floor }
import ./memory { Memory, is_well_formed }
import ./reach { Arrow, Node, handles, is_handle, is_reachable }

pub type Puzzle { pub readonly floor: Floor, pub readonly start: Memory, pub readonly goal: Memory }
  claim @start.is_well_formed() and @goal.is_well_formed()

// A mistake in how a start or a goal was written.
pub type Flaw =
  | unreachable(Arrow)
  | second_in_field(Arrow)
  | points_at_itself(Arrow)
  | points_at_handle(Arrow)
  | field_of_handle(Arrow)
  | empty_handle(Node)

pub fn Puzzle.new(floor: Floor, start: [Arrow], goal: [Arrow]) -> Puzzle {
  claim succeeds == (is_flawless(start) and is_flawless(goal))

  // Nothing that was written is left out, and nothing is added.
  claim if succeeds { result.start.arrows == start and result.goal.arrows == goal }
  claim if succeeds { identical(result.floor, floor) }

  Puzzle { floor, start: as_written(start), goal: as_written(goal) }
}

// The puzzle of getting from one position of a game to another.
pub fn Puzzle.between(floor: Floor, start: Memory, goal: Memory) -> Puzzle {
  proved require start.is_well_formed() and goal.is_well_formed()

  Puzzle { floor, start, goal }
}

spec fn is_flawless(arrows: [Arrow]) -> Bool {
  is_well_formed(arrows) and every arrow in arrows { is_reachable(arrows, arrow.owner) }
}

// A Memory never holds garbage, so a mistyped part would otherwise be swept without a word.
fn as_written(arrows: [Arrow]) -> Memory {
  claim succeeds == is_flawless(arrows)
  claim if succeeds { result.arrows == arrows }

  check_form(arrows)
  kept = Memory(arrows)
  if arrows.first_where(arrow => not kept.arrows.has(arrow)) is some(arrow) {
    fail Flaw.unreachable(arrow)
  }

  kept
}

fn check_form(arrows: [Arrow]) {
  claim succeeds == is_well_formed(arrows)

  for handle in handles {
    if not arrows.any(arrow => arrow.owner == handle) { fail Flaw.empty_handle(handle) }
  }

  for at, arrow in arrows {
    if arrows[..at].any(earlier => earlier.shares_tail(arrow)) { fail Flaw.second_in_field(arrow) }
    if arrow.target == arrow.owner { fail Flaw.points_at_itself(arrow) }
    if is_handle(arrow.target) { fail Flaw.points_at_handle(arrow) }
    if is_handle(arrow.owner) and arrow.field != :next { fail Flaw.field_of_handle(arrow) }
  }
}
