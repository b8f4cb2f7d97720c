// The maker's own way from a layout to its goal, and the hints that it gives.
import ../rules/attempt { Attempt, declared_won, turns_are_a_win }
import ../rules/game { Game, Turn, is_replay, replay }
import ../rules/memory { Memory }
import ../rules/reach { Arrow }
import ../rules/solver { Hint, after_undoing }
import ../rules/winning { can_win_by, can_win_in }
import ./layout { Layout }

pub const most_moves = 40

// The maker's game after these moves, or none if the layout isn't ready to be played.
pub fn rehearse(start: Layout, moves: [Arrow]) -> Game? {
  claim if result is some(game) { start.is_ready() and game.start.arrows == start.arrows }
  claim if result is some(game) {
    identical(game.floor, start.floor()) and is_replay(game, moves)
  } else {
    not start.is_ready()
  }

  if not start.is_ready() { return none }
  replay(start.floor(), Memory(start.arrows), moves)
}

// The game's moves, less any that only led back to an earlier position.
pub fn without_detours(game: Game) -> List<Arrow> {
  var kept = List<Turn>()
  for at, turn in game.turns {
    kept.push(turn)
    reached = game.turns.get(at + 1)?.before else game.memory
    if kept.find_where(earlier => earlier.before.matches(reached)) is some(first) {
      kept.truncate(first)
    }
  }

  kept.map(turn => turn.move)
}

pub type Solution { pub readonly won: Attempt }
  claim @won.game.memory.matches(@won.puzzle.goal) and 1 <= @won.game.turns.size <= 40

// Takes the position that these moves reach to be the goal. It's none if they break any rule.
pub fn declare(start: Layout, moves: [Arrow]) -> Solution? {
  claim if result is some(found) {
    found.won.puzzle.start.arrows == start.arrows and found.won.game.moves_made() == moves
  }

  if not 1 <= moves.size <= most_moves { return none }
  tried = try rehearse(start, moves)
  if tried.turns.size < moves.size or without_detours(tried) != moves { return none }
  Solution { won: declared_won(tried) }
}

// Where a position comes in the solution, as the number of moves that are left.
fn Solution.moves_left(self, position: Memory) -> Int? {
  @won.game.turns.size
    - (try @won.game.turns.find_last_where(turn => turn.before.matches(position)))
}

// The solution's next move, or else the fewest undos back to a position on it. This is none if the
// game is already won.
pub fn Solution.hint(self, attempt: Attempt) -> Hint? {
  claim (result is none) == attempt.is_won()
  claim if result is some(:try_move(move, left)) {
    @moves_left(attempt.game.memory) == left
      and move == @won.game.turns[@won.game.turns.size - left].move
  }

  claim if result is some(:go_back(undos)) {
    1 <= undos <= attempt.game.turns.size
      and @moves_left(after_undoing(attempt.game, undos)) is not none
      and every fewer in 0..undos { @moves_left(after_undoing(attempt.game, fewer)) is none }
  }

  if attempt.is_won() { return none }
  if @moves_left(attempt.game.memory) is some(left) {
    return :try_move(@won.game.turns[@won.game.turns.size - left].move, left)
  }

  last = attempt.game.turns.find_last_where(turn => @moves_left(turn.before) is not none)
    else panic("the start is on the solution")
  :go_back(attempt.game.turns.size - last)
}

// Following the hints wins from any position. A hinted move is accepted, and then the game is won
// or the next hint has fewer moves left. Nothing calls this, since it's here to be proved.
pub fn hints_make_progress(solution: Solution, take attempt: Attempt) -> ProofOnly<Bool> {
  proved require identical(attempt.puzzle, solution.won.puzzle)
  claim result

  some(:try_move(move, left)) = solution.hint(attempt) else return proof_only(true)
  spec turn = solution.won.game.turns[solution.won.game.turns.size - left]
  spec next = after_undoing(solution.won.game, left - 1)
  proof turns_are_a_win(solution.won)
  spec before = attempt.game.memory
  is_accepted = attempt.play(move)
  prove is_accepted
  proof winning.outcomes_match(turn.before, before, move, next, attempt.game.memory)
  prove if left == 1 {
    attempt.is_won()
  } else {
    solution.moves_left(attempt.game.memory) is some(fewer) and fewer < left
  }

  is_nearer =
    attempt.is_won() or (solution.hint(attempt) is some(:try_move(_, fewer)) and fewer < left)
  proof_only(is_accepted and is_nearer)
}
