// Why the search's answer is a shortest win. Any win that starts at an explored position goes on
// through one that has been found, so in the end it passes through the queue.
part of solver

// The visits are real, they're in order of distance, and each seen position is among them.
spec fn is_logbook(puzzle: Puzzle, start: Memory, found: [Visit], seen: Set<List<Arrow>>) -> Bool {
  found.size > 0
    and found[0].position == start
    and found[0].path.size == 0
    and (every visit in found {
      visit.position.is_well_formed() and leads_to(puzzle, start, visit.path, visit.position)
    })
    and (every later in 0..found.size {
      every earlier in 0..later { found[earlier].path.size <= found[later].path.size }
    })
    and (every arrows in seen {
      any visit in found { visit.position.arrows == arrows }
    })
}

// Some position within `distance` of the start has been found, and can be won in `count` moves.
spec fn has_lead(puzzle: Puzzle, found: [Visit], distance: Int, count: Int) -> Bool {
  any visit in found {
    visit.path.size <= distance and can_win_in(puzzle, visit.position, count)
  }
}

// The search has found a position that's as good as the one that this move leads to.
spec fn is_followed(puzzle: Puzzle, found: [Visit], visit: Visit, move: Arrow) -> Bool {
  every count: Int {
    if can_win_by(puzzle, visit.position, move, count) {
      has_lead(puzzle, found, visit.path.size + 1, count - 1)
    }
  }
}

spec fn is_explored(puzzle: Puzzle, found: [Visit], visit: Visit) -> Bool {
  not visit.position.matches(puzzle.goal) and every move: Arrow {
    if moves.is_allowed(puzzle.floor, visit.position, move) {
      is_followed(puzzle, found, visit, move)
    }
  }
}

proof fn logbook_grows(
  puzzle: Puzzle,
  start: Memory,
  found: [Visit],
  seen: Set<List<Arrow>>,
  further: Visit,
  now_seen: Set<List<Arrow>>,
) {
  require is_logbook(puzzle, start, found, seen)
  require further.position.is_well_formed()
    and leads_to(puzzle, start, further.path, further.position)
  require found[found.size - 1].path.size <= further.path.size
  require every arrows in now_seen { seen.has(arrows) or arrows == further.position.arrows }
  claim is_logbook(puzzle, start, found + [further], now_seen)
}

// Whether the next position is hopeless or has been seen, no win through it is lost.
proof fn move_is_followed(
  puzzle: Puzzle,
  start: Memory,
  found: [Visit],
  seen: Set<List<Arrow>>,
  visit: Visit,
  move: Arrow,
  next: Memory,
) {
  require is_logbook(puzzle, start, found, seen)
  require found[found.size - 1].path.size <= visit.path.size + 1
  require moves.is_outcome(visit.position, move, next) and next.is_well_formed()
  require seen.has(next.arrows)
    or not can_win(puzzle, next)
    or any box in puzzle.goal.boxes { not next.boxes.has(box) }
  claim is_followed(puzzle, found, visit, move)

  prove every count: Int {
    if can_win_by(puzzle, visit.position, move, count) {
      has_lead(puzzle, found, visit.path.size + 1, count - 1)
    }
  } by {
    prove every after: Memory {
      if moves.is_outcome(visit.position, move, after) and can_win_in(puzzle, after, count - 1) {
        can_win_in(puzzle, next, count - 1)
      }
    } by {
      winning.order_makes_no_difference(puzzle, after, next, count - 1)
    }

    winning.losses_are_final(puzzle, next, count - 1)
    prove every other in found {
      if other.position.arrows == next.arrows { can_win_in(puzzle, other.position, count - 1) }
    } by {
      winning.arrows_decide_boxes(next, other.position)

      // So the position that was seen before is as good as this one.
      winning.order_makes_no_difference(puzzle, next, other.position, count - 1)
    }
  }
}

// Every win is at least as long as the path at the front of the queue. If that's empty, there's
// none.
proof fn no_win_is_nearer(
  puzzle: Puzzle,
  start: Memory,
  found: [Visit],
  seen: Set<List<Arrow>>,
  done: Int,
) {
  require is_logbook(puzzle, start, found, seen) and 0 <= done <= found.size
  require every at in 0..done { is_explored(puzzle, found, found[at]) }
  claim every count: Int {
    if can_win_in(puzzle, start, count) { done < found.size and found[done].path.size <= count }
  }

  prove every count: Int {
    if can_win_in(puzzle, start, count) { done < found.size and found[done].path.size <= count }
  } by {
    win_passes_through_queue(puzzle, start, found, seen, done, 0, count)
  }
}

proof fn win_passes_through_queue(
  puzzle: Puzzle,
  start: Memory,
  found: [Visit],
  seen: Set<List<Arrow>>,
  done: Int,
  from: Int,
  count: Int,
) {
  require is_logbook(puzzle, start, found, seen) and 0 <= done <= found.size
  require every at in 0..done { is_explored(puzzle, found, found[at]) }
  require 0 <= from < found.size and can_win_in(puzzle, found[from].position, count)
  decreases count
  claim done < found.size and found[done].path.size <= found[from].path.size + count

  if from < done {
    prove every at in 0..found.size {
      if can_win_in(puzzle, found[at].position, count - 1) {
        done < found.size and found[done].path.size <= found[at].path.size + count - 1
      }
    } by {
      win_passes_through_queue(puzzle, start, found, seen, done, at, count - 1)
    }
  }
}

spec fn are_hopeless(puzzle: Puzzle, positions: Set<List<Arrow>>) -> Bool {
  every position: Memory {
    if position.is_well_formed() and positions.has(position.arrows) {
      not can_win(puzzle, position)
    }
  }
}

// Once the queue is empty, no win can pass through it.
proof fn all_seen_are_hopeless(
  puzzle: Puzzle,
  start: Memory,
  found: [Visit],
  seen: Set<List<Arrow>>,
) {
  require is_logbook(puzzle, start, found, seen)
  require every at in 0..found.size { is_explored(puzzle, found, found[at]) }
  claim are_hopeless(puzzle, seen)

  prove every position: Memory {
    every count: Int {
      every at in 0..found.size {
        if position.is_well_formed() and found[at].position.arrows == position.arrows {
          not can_win_in(puzzle, position, count)
        }
      }
    }
  } by {
    winning.order_makes_no_difference(puzzle, position, found[at].position, count)
    if can_win_in(puzzle, found[at].position, count) {
      win_passes_through_queue(puzzle, start, found, seen, found.size, at, count)
    }
  }
}
