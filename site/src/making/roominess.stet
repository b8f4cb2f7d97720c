// Whether a level has too many positions to search while the page waits.
import ../rules/memory { Memory }
import ../rules/moves
import ../rules/puzzle { Puzzle }

// Whether play can reach over `limit` positions that still have all the goal's boxes. A won level
// takes no more moves, so play doesn't go on past the goal.
pub fn is_roomy(puzzle: Puzzle, limit: Int = 25_000) -> Bool {
  var seen = Set.of([puzzle.start.arrows])
  var waiting: List<Memory> = [puzzle.start]
  while seen.size <= limit {
    position = waiting.pop() else return false
    if position.matches(puzzle.goal) { continue }
    for move in moves.all_choices(puzzle.floor, position) {
      next = moves.outcome(position, move)
      if puzzle.goal.boxes.all(box => next.boxes.has(box)) and not seen.has(next.arrows) {
        seen.add(next.arrows)
        waiting.push(next)
      }
    }
  }

  true
}
