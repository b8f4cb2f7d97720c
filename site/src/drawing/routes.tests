import ../levels/course { levels }
import ../rules/moves
import ../rules/notation { arrows }

const row = Floor([('A', 100, 100), ('B', 300, 100)])

test "a lone arrow runs straight from one box's edge to just short of the other's" {
  drawn = arrows("A>B")
  line = route(row, drawn[0], drawn)
  expect line.shaft() == "M 131.0 100.0 Q 200.0 100.0 253.0 100.0"
  expect line.head() == "M 250.0 107.5 L 265.0 100.0 L 250.0 92.5 Z"
}

test "arrows between the same boxes each get a lane" {
  drawn = arrows("A>B>A A~B")
  expect drawn.map(arrow => route(row, arrow, drawn).bend.y.to_fixed(2))
    == ["153.33", "46.67", "100.00"]
}

test "no arrow that a level allows has a third box in its way" {
  puzzle = levels[each(0..levels.size)].puzzle
  (room, start) = (puzzle.floor, puzzle.start)
  for arrow in start.arrows + start.arrows.flat_map(first => moves.choices(room, start, first)) {
    line = route(room, arrow, [arrow])
    for box in start.boxes.filter(box => box != arrow.owner and box != arrow.target) {
      for step in 0..=10 {
        expect (line.tail.mix(line.tip, F64(step) / 10.0) - center(room, box)).length() > 60.0
      }
    }
  }
}
