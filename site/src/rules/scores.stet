// The player's best result on each level.
import json { Json }

pub const most_stars = 3

// Par earns three stars, up to two moves more earn two, and any other win earns one.
pub fn stars(moves: Int, par: Int) -> Int {
  if moves <= par { 3 } else if moves <= par + 2 { 2 } else { 1 }
}

expect [5, 6, 7, 8].map(moves => stars(moves, par: 5)) == [3, 2, 2, 1]

pub data Scores { fewest_moves: Map<Text, Int> = Map() }
pub Scores is Json

pub fn Scores.record(edit self, level_id: Str, moves: Int) {
  claim @fewest_moves.get(level_id) == min(moves, (old @fewest_moves).get(level_id) else moves)

  // A win never adds, changes or removes the result of another level.
  claim every id: Text {
    id == level_id or @fewest_moves.get(id) == (old @fewest_moves).get(id)
  }

  // Playing again never loses a result, or makes one worse.
  claim every id, best in old @fewest_moves { @fewest_moves.get(id) is some(now) and now <= best }

  if @fewest_moves.get(level_id) is some(best) and best <= moves { return }
  @fewest_moves[level_id] = moves
}
