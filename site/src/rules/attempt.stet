// One try at a level: a game that began at the puzzle's start, and is judged by its goal.
import ./game { Game, Turn, is_history, is_replay, replay }
import ./memory { Memory }
import ./moves
import ./puzzle { Puzzle }
import ./reach { Arrow, Node }
import ./winning { can_win, can_win_by, can_win_in }

pub type Attempt { pub readonly puzzle: Puzzle, pub readonly game: Game }
  claim identical(@game.floor, @puzzle.floor) and @game.start == @puzzle.start

pub fn Attempt.new(puzzle: Puzzle) -> Attempt {
  claim identical(result.puzzle, puzzle) and result.game.turns.is_empty()

  Attempt { puzzle, game: Game(puzzle.floor, puzzle.start) }
}

pub fn resume(puzzle: Puzzle, saved: [Arrow]) -> Attempt {
  claim identical(result.puzzle, puzzle) and is_replay(result.game, saved)

  Attempt { puzzle, game: replay(puzzle.floor, puzzle.start, saved) }
}

// The same moves, in a puzzle whose goal is where they have led.
pub fn declared_won(game: Game) -> Attempt {
  Attempt { puzzle: Puzzle.between(game.floor, game.start, game.memory), game }
}

// Returns false, and changes nothing, if the move isn't legal.
pub fn Attempt.play(edit self, move: Arrow) -> Bool {
  claim identical(@puzzle, old @puzzle)
  claim result == moves.is_allowed(@puzzle.floor, old @game.memory, move)
  claim if result {
    moves.is_outcome(old @game.memory, move, @game.memory)
      and @game.moves_made() == (old @game).moves_made() + [move]
  } else {
    identical(self, old self)
  }

  @game.play(move)
}

pub fn Attempt.undo(edit self) {
  claim identical(@puzzle, old @puzzle)
  claim if (old @game.turns).last() is some(turn) {
    @game.turns + [turn] == old @game.turns and @game.memory == turn.before
  } else {
    identical(self, old self)
  }

  @game.undo()
}

pub fn Attempt.is_won(self) -> Bool {
  claim result
    == ((every box: Node { @game.memory.boxes.has(box) == @puzzle.goal.boxes.has(box) })
      and (every arrow: Arrow {
        @game.memory.arrows.has(arrow) == @puzzle.goal.arrows.has(arrow)
      }))

  @game.memory.matches(@puzzle.goal)
}

// The goal's arrows that aren't in place yet.
pub fn Attempt.missing(self) -> List<Arrow> {
  claim every arrow: Arrow {
    result.has(arrow) == (@puzzle.goal.arrows.has(arrow) and not @game.memory.arrows.has(arrow))
  }

  @puzzle.goal.arrows.filter(arrow => not @game.memory.arrows.has(arrow))
}

// The boxes that still have to go.
pub fn Attempt.unwanted(self) -> List<Node> {
  claim every box: Node {
    result.has(box) == (@game.memory.boxes.has(box) and not @puzzle.goal.boxes.has(box))
  }

  @game.memory.boxes.filter(box => not @puzzle.goal.boxes.has(box))
}

// The swept boxes that the goal needs. While there are any, only Undo can help.
pub fn Attempt.losses(self) -> List<Node> {
  claim every box: Node {
    result.has(box)
      == (@puzzle.start.boxes.has(box)
        and @puzzle.goal.boxes.has(box)
        and not @game.memory.boxes.has(box))
  }

  // The janitor never tells a player to undo a position that could still be won.
  claim result.is_empty() or not can_win(@puzzle, @game.memory)

  prove every count: Int {
    if can_win_in(@puzzle, @game.memory, count) {
      every box in @puzzle.goal.boxes { @game.memory.boxes.has(box) }
    }
  } by {
    winning.losses_are_final(@puzzle, @game.memory, count)
  }

  @game.dustpan().filter(box => @puzzle.goal.boxes.has(box))
}

// In an attempt that's won, each turn begins a win, and leads to the position of the next.
pub proof fn turns_are_a_win(won: Attempt) {
  require won.game.memory.matches(won.puzzle.goal)
  claim leads_to_a_win(won.puzzle, won.game.turns, won.game.memory, 0)

  history_leads_to_a_win(won.puzzle, won.game.turns, won.game.memory, 0)
}

pub spec fn leads_to_a_win(puzzle: Puzzle, turns: [Turn], now: Memory, left: Int) -> Bool {
  can_win_in(puzzle, puzzle.start, turns.size + left) and every at in 0..turns.size {
    can_win_by(puzzle, turns[at].before, turns[at].move, turns.size - at + left)
      and moves.is_outcome(
        turns[at].before,
        turns[at].move,
        if at + 1 < turns.size { turns[at + 1].before } else { now },
      )
  }
}

proof fn history_leads_to_a_win(puzzle: Puzzle, turns: [Turn], now: Memory, left: Int) {
  require is_history(puzzle.floor, puzzle.start, turns, now) and can_win_in(puzzle, now, left)
  claim leads_to_a_win(puzzle, turns, now, left)

  if turns.last() is some(last) {
    history_leads_to_a_win(puzzle, turns[..turns.size - 1], last.before, left + 1)
  }
}
