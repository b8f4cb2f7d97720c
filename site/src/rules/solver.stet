// Finds the shortest way to the goal, for hints and for checking each level's par.
import ./attempt { Attempt }
import ./game { Game }
import ./memory { Memory }
import ./moves
import ./puzzle { Puzzle }
import ./reach { Arrow }
import ./winning { can_win, can_win_by, can_win_in, leads_to }

part proofs/solver

// A position that the search has got to, and the moves that led there.
data Visit { position: Memory, path: List<Arrow> }

// The arrows of positions that are known to have no way to the goal.
type DeadEnds = Set<List<Arrow>>

// The fewest moves that lead from `start` to the goal, or none if no moves do.
pub fn solve(puzzle: Puzzle, start: Memory) -> List<Arrow>? {
  proved require start.is_well_formed()

  var dead_ends = DeadEnds()
  search(puzzle, start, edit dead_ends)
}

// Tries every position but the dead ends, nearest first. If there's no win, those that it tried
// become dead ends too.
fn search(puzzle: Puzzle, start: Memory, edit dead_ends: DeadEnds) -> List<Arrow>? {
  proved require start.is_well_formed() and are_hopeless(puzzle, dead_ends)
  claim are_hopeless(puzzle, dead_ends)
  claim (result is none) == not can_win(puzzle, start)
  claim if result is some(path) {
    any end: Memory {
      leads_to(puzzle, start, path, end) and end.matches(puzzle.goal)
    }
  }

  // Nobody can do it in fewer.
  claim if result is some(path) {
    every count: Int {
      if can_win_in(puzzle, start, count) { path.size <= count }
    }
  }

  claim if result is some(path) {
    if path.is_empty() {
      start.matches(puzzle.goal)
    } else {
      can_win_by(puzzle, start, path[0], path.size)
    }
  }

  var seen = Set.of([start.arrows])
  var queue = Deque<Visit>()
  queue.push_back(Visit { position: start, path: [] })

  // These are all the visits that have ever been in the queue, and how many have left it.
  spec var found = queue.items()
  spec var done = 0
  loop {
    invariant 0 <= done <= found.size and queue.items() == found[done..]
    invariant done == found.size or found[found.size - 1].path.size <= found[done].path.size + 1

    // Each visit's path really leads to it, and the visits are in order of distance.
    invariant is_logbook(puzzle, start, found, seen) and found.size == seen.size

    // No visit that has left the queue was the goal, and all of its moves have been followed.
    invariant every at in 0..done { is_explored(puzzle, found, found[at]) }

    proof no_win_is_nearer(puzzle, start, found, seen, done)
    visit = queue.pop_front() else {
      proof all_seen_are_hopeless(puzzle, start, found, seen)
      for arrows in seen { dead_ends.add(arrows) }

      return none
    }

    prove visit == found[done]
    (position, path) = (visit.position, visit.path)
    if position.matches(puzzle.goal) {
      proof winning.path_begins_a_win(puzzle, start, path, position, 0)
      return path
    }

    choices = moves.all_choices(puzzle.floor, position)
    for tried, move in choices {
      invariant 0 <= done < found.size
        and found[done] == visit
        and queue.items() == found[done + 1..]
      invariant is_logbook(puzzle, start, found, seen) and found.size == seen.size
      invariant every at in 0..done { is_explored(puzzle, found, found[at]) }
      invariant found[found.size - 1].path.size <= path.size + 1
      invariant every at in 0..tried { is_followed(puzzle, found, visit, choices[at]) }

      next = moves.outcome(position, move)
      is_hopeful =
        puzzle.goal.boxes.all(box => next.boxes.has(box)) and not dead_ends.has(next.arrows)
      if is_hopeful and not seen.has(next.arrows) {
        further = Visit { position: next, path: path + [move] }
        spec seen_before = seen
        seen.add(next.arrows)
        prove leads_to(puzzle, start, further.path, next)
        proof logbook_grows(puzzle, start, found, seen_before, further, seen)
        spec found = found + [further]
        queue.push_back(further)
      }

      proof move_is_followed(puzzle, start, found, seen, visit, move, next)
    }

    spec done += 1
  }
}

// Either the next move of a shortest win, or how many moves have to be undone before there is one.
pub type Hint = try_move(move: Arrow, moves_to_win: Int) | go_back(moves: Int)

spec fn is_true_of(attempt: Attempt, advice: Hint) -> Bool {
  match advice {
    :try_move(move, count) => can_win_by(attempt.puzzle, attempt.game.memory, move, count)
      and every fewer in 0..count { not can_win_in(attempt.puzzle, attempt.game.memory, fewer) }
    :go_back(count) => 1 <= count <= attempt.game.turns.size
      and can_win(attempt.puzzle, after_undoing(attempt.game, count))
      and every fewer in 0..count {
        not can_win(attempt.puzzle, after_undoing(attempt.game, fewer))
      }
  }
}

pub spec fn after_undoing(game: Game, count: Int) -> Memory {
  require 0 <= count <= game.turns.size

  if count == 0 { game.memory } else { game.turns[game.turns.size - count].before }
}

// This is none if the attempt is already won.
pub fn hint(take attempt: Attempt) -> Hint? {
  claim (result is none) == (old attempt).is_won()
  claim if result is some(advice) { is_true_of(old attempt, advice) }

  spec asked = attempt
  prove can_win_in(attempt.puzzle, attempt.game.memory, 0) == attempt.is_won()

  // The searches share these, so that no position is tried again for each move that's undone.
  var dead_ends = DeadEnds()
  for undone in 0..=attempt.game.turns.size {
    invariant attempt.game.turns == asked.game.turns[..asked.game.turns.size - undone]
    invariant attempt.game.memory == after_undoing(asked.game, undone)

    // No win is lost by skipping the dead ends.
    invariant are_hopeless(attempt.puzzle, dead_ends)

    if search(attempt.puzzle, attempt.game.memory, edit dead_ends) is some(path) {
      return if undone > 0 { :go_back(undone) } else { :try_move(try path.first(), path.size) }
    }

    attempt.undo()
  }

  panic("every level can be won from its start")
}
