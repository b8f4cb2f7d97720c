// What it means for a position to be winnable, in terms of the rules and not of any search.
import ./memory { Memory }
import ./moves { is_allowed, is_outcome, rewired }
import ./puzzle { Puzzle }
import ./reach { Arrow }

// Whether `count` moves are enough to get from `memory` to the goal.
pub spec fn can_win_in(puzzle: Puzzle, memory: Memory, count: Int) -> Bool {
  decreases count

  if count <= 0 { return count == 0 and memory.matches(puzzle.goal) }
  memory.matches(puzzle.goal) or any move: Arrow {
    is_allowed(puzzle.floor, memory, move) and any after: Memory {
      is_outcome(memory, move, after) and can_win_in(puzzle, after, count - 1)
    }
  }
}

pub spec fn can_win(puzzle: Puzzle, memory: Memory) -> Bool {
  any count: Int { can_win_in(puzzle, memory, count) }
}

// Whether `count` moves are enough, with `move` as the first of them.
pub spec fn can_win_by(puzzle: Puzzle, memory: Memory, move: Arrow, count: Int) -> Bool {
  is_allowed(puzzle.floor, memory, move) and any after: Memory {
    is_outcome(memory, move, after) and can_win_in(puzzle, after, count - 1)
  }
}

// Whether the path's moves can be made in turn, and leave `end`.
pub spec fn leads_to(puzzle: Puzzle, start: Memory, path: [Arrow], end: Memory) -> Bool {
  move = path.last() else return end == start
  any before: Memory {
    leads_to(puzzle, start, path[..path.size - 1], before)
      and is_allowed(puzzle.floor, before, move)
      and is_outcome(before, move, end)
  }
}

// A swept box never comes back, so a position that lacks one of the goal's can't be won.
pub proof fn losses_are_final(puzzle: Puzzle, memory: Memory, count: Int) {
  decreases count
  claim if can_win_in(puzzle, memory, count) {
    every box in puzzle.goal.boxes { memory.boxes.has(box) }
  }

  if count > 0 {
    prove every after: Memory {
      if can_win_in(puzzle, after, count - 1) {
        every box in puzzle.goal.boxes { after.boxes.has(box) }
      }
    } by {
      losses_are_final(puzzle, after, count - 1)
    }
  }
}

pub proof fn order_makes_no_difference(puzzle: Puzzle, one: Memory, other: Memory, count: Int) {
  require one.matches(other)
  claim if can_win_in(puzzle, one, count) { can_win_in(puzzle, other, count) }

  prove every move: Arrow {
    every after: Memory {
      if is_outcome(one, move, after) { is_outcome(other, move, after) }
    }
  } by {
    outcomes_agree(one, other, move, after)
  }

  prove every move: Arrow {
    if is_allowed(puzzle.floor, one, move) { is_allowed(puzzle.floor, other, move) }
  }
}

// The same move in the same position always leaves the same position.
pub proof fn outcomes_match(
  one: Memory,
  other: Memory,
  move: Arrow,
  after_one: Memory,
  after_other: Memory,
) {
  require one.matches(other)
    and is_outcome(one, move, after_one)
    and is_outcome(other, move, after_other)
  claim after_one.matches(after_other)

  outcomes_agree(one, other, move, after_one)
}

proof fn outcomes_agree(one: Memory, other: Memory, move: Arrow, after: Memory) {
  require one.matches(other)
  claim if is_outcome(one, move, after) { is_outcome(other, move, after) }

  reach.sweeping_keeps_chains(rewired(one, move), rewired(other, move))
  reach.sweeping_keeps_chains(rewired(other, move), rewired(one, move))
}

pub proof fn arrows_decide_boxes(one: Memory, other: Memory) {
  require one.is_well_formed() and other.is_well_formed() and one.arrows == other.arrows
  claim one.matches(other)
}

pub proof fn path_begins_a_win(
  puzzle: Puzzle,
  start: Memory,
  path: [Arrow],
  end: Memory,
  count: Int,
) {
  require leads_to(puzzle, start, path, end) and can_win_in(puzzle, end, count)
  claim can_win_in(puzzle, start, path.size + count)
  claim if path.size > 0 { can_win_by(puzzle, start, path[0], path.size + count) }

  if path.last() is some(move) {
    prove every before: Memory {
      if leads_to(puzzle, start, path[..path.size - 1], before)
          and is_allowed(puzzle.floor, before, move)
          and is_outcome(before, move, end) {
        can_win_in(puzzle, start, path.size + count)
          and can_win_by(puzzle, start, path[0], path.size + count)
      }
    } by {
      path_begins_a_win(puzzle, start, path[..path.size - 1], before, count + 1)
    }
  }
}
