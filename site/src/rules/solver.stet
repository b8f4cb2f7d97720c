// Finds the shortest way to the goal, for hints and for checking each level's par.
import ./attempt { Attempt }
import ./memory { Memory }
import ./moves
import ./puzzle { Puzzle }
import ./reach { Arrow }

// The fewest moves that lead from `memory` to the goal, or none if no moves do. Arrows are short,
// so a level has few enough positions to try them all, nearest first.
pub fn solve(puzzle: Puzzle, memory: Memory) -> List<Arrow>? {
  var seen = Set.of([memory.arrows])
  var queue = Deque<(Memory, List<Arrow>)>()
  queue.push_back((memory, []))
  while queue.pop_front() is some((position, path)) {
    if position.matches(puzzle.goal) { return path }
    for move in position.arrows.flat_map(arrow => moves.choices(puzzle.floor, position, arrow)) {
      next = moves.outcome(position, move)
      is_hopeful = puzzle.goal.boxes.all(box => next.boxes.has(box))
      if is_hopeful and not seen.has(next.arrows) {
        seen.add(next.arrows)
        queue.push_back((next, path + [move]))
      }
    }
  }

  none
}

// Either the next move of a shortest win, or how many moves have to be undone before there is one.
pub type Hint = try_move(move: Arrow, moves_to_win: Int) | go_back(moves: Int)

// This is none if the attempt is already won.
pub fn hint(take game: Attempt) -> Hint? {
  for undone in 0..=game.turns.size {
    if solve(game.puzzle, game.memory) is some(path) {
      return if undone > 0 { :go_back(undone) } else { :try_move(try path.first(), path.size) }
    }

    game.undo()
  }

  panic("every level can be won from its start")
}
