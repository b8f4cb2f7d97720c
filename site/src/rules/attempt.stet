// One try at a level: the memory as it is now, and the moves that led there.
import ./memory { Memory }
import ./moves
import ./puzzle { Puzzle }
import ./reach { Arrow, Node, is_handle }
import ./winning { can_win, can_win_by, can_win_in }

pub data Turn { before: Memory, move: Arrow, swept: List<Node> }

pub type Attempt {
  pub readonly puzzle: Puzzle,
  pub readonly memory: Memory,
  pub readonly turns: List<Turn>,
}
  claim @memory.is_well_formed()
  claim every turn in @turns { turn.before.is_well_formed() }
  claim is_history(@puzzle, @turns, @memory)

// The turns lead from the puzzle's start to `now`, each by an allowed move and its sweep.
spec fn is_history(puzzle: Puzzle, turns: [Turn], now: Memory) -> Bool {
  last = turns.last() else return now == puzzle.start
  moves.is_allowed(puzzle.floor, last.before, last.move)
    and moves.is_outcome(last.before, last.move, now)
    and is_permutation(now.boxes + last.swept, last.before.boxes)
    and is_history(puzzle, turns[..turns.size - 1], last.before)
}

pub fn Attempt.new(puzzle: Puzzle) -> Attempt {
  claim identical(result.puzzle, puzzle) and result.turns.is_empty()

  Attempt { puzzle, memory: puzzle.start, turns: [] }
}

// Makes a move and sweeps. Returns false, and changes nothing, if the move isn't legal.
pub fn Attempt.play(edit self, move: Arrow) -> Bool {
  claim result == moves.is_allowed(@puzzle.floor, old @memory, move)
  claim if result {
    moves.is_outcome(old @memory, move, @memory)
  } else {
    identical(self, old self)
  }

  claim if result { moves.changes_one_arrow(old @memory, move, @memory) }
  claim identical(@puzzle, old @puzzle)
  claim if result { @turns.size == old @turns.size + 1 }

  // The new turn records this move, and the memory that it was made in.
  claim if result {
    @turns.last() is some(turn) and turn.move == move and turn.before == old @memory
  }

  // No box goes missing: each one is either still on the floor or reported as swept.
  claim if result {
    every box in old @memory.boxes {
      @memory.boxes.has(box) != @turns[@turns.size - 1].swept.has(box)
    }
  }

  // A box is safe for as long as a handle is left pointing at it.
  claim every arrow in old @memory.arrows {
    if is_handle(arrow.owner) and arrow.owner != move.owner { @memory.boxes.has(arrow.target) }
  }

  if not moves.is_legal(@puzzle.floor, @memory, move) { return false }
  after = moves.outcome(@memory, move)
  proof moves.only_one_arrow_changes(@memory, move, after)
  swept = @memory.boxes.filter(box => not after.boxes.has(box))
  @turns.push(Turn { before: @memory, move, swept })
  @memory = after
  true
}

pub fn Attempt.moves_made(self) -> List<Arrow> { @turns.map(turn => turn.move) }

// The memory as it was after this many moves.
pub spec fn Attempt.position(self, count: Int) -> Memory {
  if 0 <= count < @turns.size { @turns[count].before } else { @memory }
}

pub spec fn is_replay(game: Attempt, saved: [Arrow]) -> Bool {
  game.turns.size <= saved.size
    and (every at, turn in game.turns { turn.move == saved[at] })
    and if saved.get(game.turns.size) is some(next) {
      not moves.is_allowed(game.puzzle.floor, game.memory, next)
    }
}

// Makes these moves from the start, and stops at one that's refused. So a saved game can't break a
// rule, even if it was written by hand or its level has changed.
pub fn replay(puzzle: Puzzle, saved: [Arrow]) -> Attempt {
  claim identical(result.puzzle, puzzle)
  claim result.turns.size <= saved.size and result.moves_made() == saved[..result.turns.size]
  claim if saved.get(result.turns.size) is some(next) {
    not moves.is_allowed(puzzle.floor, result.memory, next)
  }

  var attempt = Attempt(puzzle)
  for move in saved {
    if not attempt.play(move) { break }
  }

  attempt
}

// Takes back the latest move, if there is one.
pub fn Attempt.undo(edit self) {
  claim identical(@puzzle, old @puzzle)
  claim if (old @turns).last() is some(turn) {
    @turns + [turn] == old @turns and @memory == turn.before
  } else {
    identical(self, old self)
  }

  if @turns.pop() is some(turn) { @memory = turn.before }
}

// Undo brings back everything exactly as it was, including the earlier turns. So that holds for any
// number of moves and as many undos. Nothing calls this, since it's here to be proved.
pub fn undo_restores(take attempt: Attempt, move: Arrow) -> ProofOnly<Bool> {
  claim result

  spec before = attempt
  if attempt.play(move) { attempt.undo() }
  proof_only(identical(attempt, before))
}

pub fn Attempt.is_won(self) -> Bool {
  claim result
    == ((every box: Node { @memory.boxes.has(box) == @puzzle.goal.boxes.has(box) })
      and (every arrow: Arrow { @memory.arrows.has(arrow) == @puzzle.goal.arrows.has(arrow) }))

  @memory.matches(@puzzle.goal)
}

// The same moves, in a puzzle whose goal is where they have led.
pub fn Attempt.declared_won(self) -> Attempt {
  Attempt { ..self, puzzle: @puzzle.with_goal(@memory) }
}

// Each turn's move was allowed, and led to the next position.
pub proof fn turns_follow(game: Attempt) {
  claim game.position(0) == game.puzzle.start
  claim every at, turn in game.turns {
    moves.is_allowed(game.puzzle.floor, game.position(at), turn.move)
      and moves.is_outcome(game.position(at), turn.move, game.position(at + 1))
  }

  history_follows(game.puzzle, game.turns, game.memory)
}

proof fn history_follows(puzzle: Puzzle, turns: [Turn], now: Memory) {
  require is_history(puzzle, turns, now)
  claim (if turns.is_empty() { now } else { turns[0].before }) == puzzle.start
  claim every at, turn in turns {
    moves.is_allowed(puzzle.floor, turn.before, turn.move)
      and moves.is_outcome(
        turn.before,
        turn.move,
        if at + 1 < turns.size { turns[at + 1].before } else { now },
      )
  }

  if turns.last() is some(last) {
    history_follows(puzzle, turns[..turns.size - 1], last.before)
  }
}

// In a game that's won, each turn begins a win, and leads to the position of the next.
pub proof fn turns_are_a_win(game: Attempt) {
  require game.memory.matches(game.puzzle.goal)
  claim leads_to_a_win(game.puzzle, game.turns, game.memory, 0)

  history_leads_to_a_win(game.puzzle, game.turns, game.memory, 0)
}

pub spec fn leads_to_a_win(puzzle: Puzzle, turns: [Turn], now: Memory, left: Int) -> Bool {
  can_win_in(puzzle, puzzle.start, turns.size + left) and every at in 0..turns.size {
    can_win_by(puzzle, turns[at].before, turns[at].move, turns.size - at + left)
      and moves.is_outcome(
        turns[at].before,
        turns[at].move,
        if at + 1 < turns.size { turns[at + 1].before } else { now },
      )
  }
}

proof fn history_leads_to_a_win(puzzle: Puzzle, turns: [Turn], now: Memory, left: Int) {
  require is_history(puzzle, turns, now) and can_win_in(puzzle, now, left)
  claim leads_to_a_win(puzzle, turns, now, left)

  if turns.last() is some(last) {
    history_leads_to_a_win(puzzle, turns[..turns.size - 1], last.before, left + 1)
  }
}

// The boxes that an arrow could be moved to, which are lit while it's in hand.
pub fn Attempt.targets(self, arrow: Arrow) -> List<Node> {
  claim every target: Node {
    result.has(target) == moves.is_allowed(@puzzle.floor, @memory, Arrow { ..arrow, target })
  }

  moves.choices(@puzzle.floor, @memory, arrow).map(move => move.target)
}

// The goal's arrows that aren't in place yet.
pub fn Attempt.missing(self) -> List<Arrow> {
  claim every arrow: Arrow {
    result.has(arrow) == (@puzzle.goal.arrows.has(arrow) and not @memory.arrows.has(arrow))
  }

  @puzzle.goal.arrows.filter(arrow => not @memory.arrows.has(arrow))
}

// The boxes that still have to go.
pub fn Attempt.unwanted(self) -> List<Node> {
  claim every box: Node {
    result.has(box) == (@memory.boxes.has(box) and not @puzzle.goal.boxes.has(box))
  }

  @memory.boxes.filter(box => not @puzzle.goal.boxes.has(box))
}

// Every box that has been swept, in the order that they went.
pub fn Attempt.dustpan(self) -> List<Node> {
  // Between them, the floor and the dustpan have each starting box exactly once, and nothing else.
  claim every box: Node {
    @memory.boxes.count_of(box) + result.count_of(box) == Int(@puzzle.start.boxes.has(box))
  }

  prove every box: Node {
    @memory.boxes.count_of(box) + @turns.flat_map(turn => turn.swept).count_of(box)
      == Int(@puzzle.start.boxes.has(box))
  } by {
    box_is_in_one_place(@puzzle, @turns, @memory, box)
  }

  @turns.flat_map(turn => turn.swept)
}

proof fn box_is_in_one_place(puzzle: Puzzle, turns: [Turn], now: Memory, box: Node) {
  require is_history(puzzle, turns, now)
  claim now.boxes.count_of(box) + turns.flat_map(turn => turn.swept).count_of(box)
    == Int(puzzle.start.boxes.has(box))

  if turns.last() is some(last) {
    box_is_in_one_place(puzzle, turns[..turns.size - 1], last.before, box)
  }
}

// The swept boxes that the goal needs. While there are any, only Undo can help.
pub fn Attempt.losses(self) -> List<Node> {
  claim every box: Node {
    result.has(box)
      == (@puzzle.start.boxes.has(box)
        and @puzzle.goal.boxes.has(box)
        and not @memory.boxes.has(box))
  }

  // The janitor never tells a player to undo a position that could still be won.
  claim result.is_empty() or not can_win(@puzzle, @memory)

  prove every count: Int {
    if can_win_in(@puzzle, @memory, count) {
      every box in @puzzle.goal.boxes { @memory.boxes.has(box) }
    }
  } by {
    winning.losses_are_final(@puzzle, @memory, count)
  }

  @dustpan().filter(box => @puzzle.goal.boxes.has(box))
}
