// A slow, plain version of the game, for tests to compare with. It's written from the rules alone,
// and mustn't call the real moves, sweep or search, or it would share their mistakes.
import ./floor { Floor }
import ./memory { Memory }
import ./puzzle { Puzzle }
import ./reach { Arrow, Node }

// The arrows that are on the floor, in a fixed order. Its boxes are the ones that they point at.
pub type Position = List<Arrow>

pub fn position_of(memory: Memory) -> Position {
  memory.arrows.sorted_by(arrow => (arrow.owner, Int(arrow.field)))
}

pub fn boxes_in(position: Position) -> Set<Node> { Set.of(position.map(arrow => arrow.target)) }

pub fn moves_from(floor: Floor, position: Position) -> List<Arrow> {
  var found = List<Arrow>()
  boxes = boxes_in(position)
  for arrow in position {
    for target in boxes {
      (from, to) = (floor.spots[arrow.owner], floor.spots[target])
      is_near = (to.x - from.x).pow(2) + (to.y - from.y).pow(2) <= 240 * 240
      if is_near and target != arrow.owner and target != arrow.target {
        found.push(Arrow { ..arrow, target })
      }
    }
  }

  found
}

pub fn after_move(take position: Position, move: Arrow) -> Position {
  for edit arrow in position {
    if (arrow.owner, arrow.field) == (move.owner, move.field) { arrow.target = move.target }
  }

  var held: List<Node> = ['p', 'q']
  while position.first_where(a => held.has(a.owner) and not held.has(a.target)) is some(arrow) {
    held.push(arrow.target)
  }

  position.filter(arrow => held.has(arrow.owner))
}

// Some moves from the start that sweep no arrow, and never return to a position.
pub fn wander(floor: Floor, start: Memory, count: Int) -> List<Arrow> {
  var trail: List<Position> = [position_of(start)], made = List<Arrow>()
  for at in 0..count {
    move = moves_from(floor, trail[at]).first_where(choice => {
      next = after_move(trail[at], choice)
      next.size == trail[at].size and not trail.has(next)
    }) else panic("there's no room to wander in")

    trail.push(after_move(trail[at], move))
    made.push(move)
  }

  made
}

// Every position that a puzzle can get into, including the hopeless ones.
pub data Atlas {
  // For each position, some moves that lead to it from the start.
  paths: Map<Position, List<Arrow>>,
  // For each position that can still be won, the fewest moves that do it.
  moves_to_win: Map<Position, Int>,
}

pub fn explore(puzzle: Puzzle) -> Atlas {
  (start, goal) = (position_of(puzzle.start), position_of(puzzle.goal))
  var paths = Map<Position, List<Arrow>>(), sources = Map<Position, List<Position>>()
  paths[start] = []
  var waiting = Deque<Position>()
  waiting.push_back(start)
  while waiting.pop_front() is some(position) {
    if position == goal { continue }
    for move in moves_from(puzzle.floor, position) {
      next = after_move(position, move)
      sources.get_or_insert(next, []).push(position)
      if paths.has(next) { continue }
      paths[next] = paths[position] + [move]
      waiting.push_back(next)
    }
  }

  // The real search goes forward, so this counts backward from the goal.
  var moves_to_win = Map<Position, Int>(), ring = Set.of([goal]), distance = 0
  while not ring.is_empty() {
    for position in ring { moves_to_win[position] = distance }
    var further = Set<Position>()
    for position in ring {
      for source in sources.get(position) else [] {
        if not moves_to_win.has(source) { further.add(source) }
      }
    }

    ring = further
    distance += 1
  }

  Atlas { paths, moves_to_win }
}
