import random
import ../rules/reach { Field }
import ../levels/course { levels }
import ../rules/model
import ../rules/moves
import ../rules/notation { arrows }
import ../rules/puzzle { Puzzle }

const row = Floor([('A', 100, 100), ('B', 300, 100)])

test "a lone arrow runs straight from one box's edge to just short of the other's" {
  drawn = arrows("A>B")
  line = route(row, drawn[0], drawn)
  expect line.shaft() == "M 131.0 100.0 Q 200.0 100.0 253.0 100.0"
  expect line.head() == "M 250.0 107.5 L 265.0 100.0 L 250.0 92.5 Z"
}

test "arrows between the same boxes each get a lane" {
  drawn = arrows("A>B>A A~B")
  expect drawn.map(arrow => route(row, arrow, drawn).bend.y.to_fixed(2))
    == ["153.33", "46.67", "100.00"]
}

test "no arrow that a level allows has a third box in its way" {
  puzzle = levels[each(0..levels.size)].puzzle
  (floor, start) = (puzzle.floor, puzzle.start)
  for arrow in start.arrows + start.arrows.flat_map(first => moves.choices(floor, start, first)) {
    line = route(floor, arrow, [arrow])
    for box in start.boxes.filter(box => box != arrow.owner and box != arrow.target) {
      for step in 0..=10 {
        expect (line.tail.mix(line.tip, F64(step) / 10.0) - center(floor, box)).length() > 60.0
      }
    }
  }
}

// How far a tail reaches from its middle, with its outline.
fn extent(arrow: Arrow) -> F64 {
  if arrow.field == :next { 7.0 } else { 11.0 }
}

// The arrows that are chalked with the chalk on, and with it off.
fn chalkings(puzzle: Puzzle, position: [Arrow]) -> List<List<Arrow>> {
  [puzzle.goal.arrows.filter(arrow => not position.has(arrow)), []]
}

test "in every position that play can reach, a box's tails are apart, and on its edge" {
  set_time_limit(5m)
  puzzle = levels[each(0..levels.size)].puzzle
  for position, _ in model.explore(puzzle).paths {
    for chalked in chalkings(puzzle, position) {
      tails = position.map(arrow => route(puzzle.floor, arrow, position, chalked).tail)
      for at, arrow in position {
        expect 26.0 < (tails[at] - center(puzzle.floor, arrow.owner)).length() < 37.0
        for earlier in 0..at {
          expect (tails[at] - tails[earlier]).length() > extent(arrow) + extent(position[earlier])
        }
      }
    }
  }
}

test "at a level's start and at its goal, no tail covers an arrow's point, even a chalked one's" {
  puzzle = levels[each(0..levels.size)].puzzle
  for position in [puzzle.start.arrows, puzzle.goal.arrows] {
    for chalked in chalkings(puzzle, position) {
      lines = (position + chalked).map(arrow => route(puzzle.floor, arrow, position, chalked))
      for at, arrow in position {
        // A head's outline takes its point 1.5 further.
        expect lines.all(line => (line.tip - lines[at].tail).length() > extent(arrow) + 1.5)
      }
    }
  }
}

// A made level's boxes can touch the floor's edge, and have any two fields.
test "against any wall, tails are apart and in view, and so is the middle of each arrow" (
  seed: u64,
) {
  var dice = random.new(seed)
  (across, down) = (140 + dice.below(101), 140 + dice.below(101))
  (left, top) = ([31, 729 - across][dice.below(2)], [31, 465 - down][dice.below(2)])
  floor = Floor([
    ('A', left, top),
    ('B', left + across, top),
    ('C', left + across, top + down),
    ('D', left, top + down),
  ])
  boxes = floor.spots.keys()
  var real = List<Arrow>(), chalked = List<Arrow>()
  for at, owner in boxes {
    var fields: List<Field> = Field.all
    dice.shuffle(edit fields)
    for field in fields[..2] {
      turn = 1 + 2 * dice.below(2)
      real.push(Arrow { owner, field, target: boxes[(at + turn) % 4] })
      if dice.below(2) == 0 {
        chalked.push(Arrow { owner, field, target: boxes[(at + turn + 2) % 4] })
      }
    }
  }

  lines = (real + chalked).map(arrow => route(floor, arrow, real, chalked))
  expect lines.all(line => 7.0 <= line.middle().x <= 753.0 and 7.0 <= line.middle().y <= 493.0)
  for at, arrow in real {
    (tail, edge) = (lines[at].tail, extent(arrow) - 1.0)
    expect edge <= tail.x <= 760.0 - edge and edge <= tail.y <= 500.0 - edge
    for earlier in 0..at {
      expect (tail - lines[earlier].tail).length() > extent(arrow) + extent(real[earlier])
    }
  }
}
