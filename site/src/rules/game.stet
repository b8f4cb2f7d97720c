// The memory as it is now, and the moves that led there. A game has no goal, so it can't be won or
// lost. A maker plays one like this, and a player's is part of an Attempt.
import ./floor { Floor }
import ./memory { Memory }
import ./moves
import ./reach { Arrow, Node, is_handle }

pub data Turn { before: Memory, move: Arrow, swept: List<Node> }

pub type Game {
  pub readonly floor: Floor,
  pub readonly start: Memory,
  pub readonly memory: Memory,
  pub readonly turns: List<Turn>,
}
  claim @start.is_well_formed() and @memory.is_well_formed()
  claim every turn in @turns { turn.before.is_well_formed() }
  claim is_history(@floor, @start, @turns, @memory)

// The turns lead from the start to `now`, each by an allowed move and its sweep.
pub spec fn is_history(floor: Floor, start: Memory, turns: [Turn], now: Memory) -> Bool {
  last = turns.last() else return now == start
  moves.is_allowed(floor, last.before, last.move)
    and moves.is_outcome(last.before, last.move, now)
    and is_permutation(now.boxes + last.swept, last.before.boxes)
    and is_history(floor, start, turns[..turns.size - 1], last.before)
}

pub fn Game.new(floor: Floor, start: Memory) -> Game {
  proved require start.is_well_formed()
  claim identical(result.floor, floor) and result.start == start and result.turns.is_empty()

  Game { floor, start, memory: start, turns: [] }
}

// Makes a move and sweeps. Returns false, and changes nothing, if the move isn't legal.
pub fn Game.play(edit self, move: Arrow) -> Bool {
  claim result == moves.is_allowed(@floor, old @memory, move)
  claim if result {
    moves.is_outcome(old @memory, move, @memory)
  } else {
    identical(self, old self)
  }

  claim if result { moves.changes_one_arrow(old @memory, move, @memory) }
  claim identical(@floor, old @floor) and @start == old @start
  claim if result { @turns.size == old @turns.size + 1 }

  // The new turn records this move, and the memory that it was made in.
  claim if result {
    @turns.last() is some(turn) and turn.move == move and turn.before == old @memory
  }

  // No box goes missing: each one is either still on the floor or reported as swept.
  claim if result {
    every box in old @memory.boxes {
      @memory.boxes.has(box) != @turns[@turns.size - 1].swept.has(box)
    }
  }

  // A box is safe for as long as a handle is left pointing at it.
  claim every arrow in old @memory.arrows {
    if is_handle(arrow.owner) and arrow.owner != move.owner { @memory.boxes.has(arrow.target) }
  }

  if not moves.is_legal(@floor, @memory, move) { return false }
  after = moves.outcome(@memory, move)
  proof moves.only_one_arrow_changes(@memory, move, after)
  swept = @memory.boxes.filter(box => not after.boxes.has(box))
  @turns.push(Turn { before: @memory, move, swept })
  @memory = after
  true
}

pub fn Game.moves_made(self) -> List<Arrow> { @turns.map(turn => turn.move) }

// The memory as it was after this many moves.
pub spec fn Game.position(self, count: Int) -> Memory {
  if 0 <= count < @turns.size { @turns[count].before } else { @memory }
}

pub spec fn is_replay(game: Game, saved: [Arrow]) -> Bool {
  game.turns.size <= saved.size
    and (every at, turn in game.turns { turn.move == saved[at] })
    and if saved.get(game.turns.size) is some(next) {
      not moves.is_allowed(game.floor, game.memory, next)
    }
}

// Makes these moves from the start, and stops at one that's refused. So a saved game can't break a
// rule, even if it was written by hand or its level has changed.
pub fn replay(floor: Floor, start: Memory, saved: [Arrow]) -> Game {
  proved require start.is_well_formed()
  claim identical(result.floor, floor) and result.start == start
  claim result.turns.size <= saved.size and result.moves_made() == saved[..result.turns.size]
  claim if saved.get(result.turns.size) is some(next) {
    not moves.is_allowed(floor, result.memory, next)
  }

  var game = Game(floor, start)
  for move in saved {
    if not game.play(move) { break }
  }

  game
}

// Takes back the latest move, if there is one.
pub fn Game.undo(edit self) {
  claim identical(@floor, old @floor) and @start == old @start
  claim if (old @turns).last() is some(turn) {
    @turns + [turn] == old @turns and @memory == turn.before
  } else {
    identical(self, old self)
  }

  if @turns.pop() is some(turn) { @memory = turn.before }
}

// Undo brings back everything exactly as it was, including the earlier turns. So that holds for any
// number of moves and as many undos. Nothing calls this, since it's here to be proved.
pub fn undo_restores(take game: Game, move: Arrow) -> ProofOnly<Bool> {
  claim result

  spec before = game
  if game.play(move) { game.undo() }
  proof_only(identical(game, before))
}

// Each turn's move was allowed, and led to the next position.
pub proof fn turns_follow(game: Game) {
  claim game.position(0) == game.start
  claim every at, turn in game.turns {
    moves.is_allowed(game.floor, game.position(at), turn.move)
      and moves.is_outcome(game.position(at), turn.move, game.position(at + 1))
  }

  history_follows(game.floor, game.start, game.turns, game.memory)
}

proof fn history_follows(floor: Floor, start: Memory, turns: [Turn], now: Memory) {
  require is_history(floor, start, turns, now)
  claim (if turns.is_empty() { now } else { turns[0].before }) == start
  claim every at, turn in turns {
    moves.is_allowed(floor, turn.before, turn.move)
      and moves.is_outcome(
        turn.before,
        turn.move,
        if at + 1 < turns.size { turns[at + 1].before } else { now },
      )
  }

  if turns.last() is some(last) {
    history_follows(floor, start, turns[..turns.size - 1], last.before)
  }
}

// The boxes that an arrow could be moved to, which are lit while it's in hand.
pub fn Game.targets(self, arrow: Arrow) -> List<Node> {
  claim every target: Node {
    result.has(target) == moves.is_allowed(@floor, @memory, Arrow { ..arrow, target })
  }

  moves.choices(@floor, @memory, arrow).map(move => move.target)
}

// Every box that has been swept, in the order that they went.
pub fn Game.dustpan(self) -> List<Node> {
  // Between them, the floor and the dustpan have each starting box exactly once, and nothing else.
  claim every box: Node {
    @memory.boxes.count_of(box) + result.count_of(box) == Int(@start.boxes.has(box))
  }

  prove every box: Node {
    @memory.boxes.count_of(box) + @turns.flat_map(turn => turn.swept).count_of(box)
      == Int(@start.boxes.has(box))
  } by {
    box_is_in_one_place(@floor, @start, @turns, @memory, box)
  }

  @turns.flat_map(turn => turn.swept)
}

proof fn box_is_in_one_place(floor: Floor, start: Memory, turns: [Turn], now: Memory, box: Node) {
  require start.is_well_formed() and is_history(floor, start, turns, now)
  claim now.boxes.count_of(box) + turns.flat_map(turn => turn.swept).count_of(box)
    == Int(start.boxes.has(box))

  if turns.last() is some(last) {
    box_is_in_one_place(floor, start, turns[..turns.size - 1], last.before, box)
  }
}
