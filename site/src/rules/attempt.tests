import ./floor { Floor }
import ./notation { arrows }

// A, B and C are all near each other, and D is only near C.
fn fresh() -> Attempt {
  floor = Floor([
    ('p', 0, 0), ('q', 0, 200), ('A', 100, 100), ('B', 200, 200), ('C', 300, 100), ('D', 500, 100),
  ])
  Attempt(Puzzle(floor, start: arrows("p>A>B>C>D q>A"), goal: arrows("p>A>C>D q>A")))
}

fn after(text: Str) -> Attempt {
  var attempt = fresh()
  for move in arrows(text) { expect attempt.play(move) }
  attempt
}

test "a move sweeps the box that it lets go of, and can win" {
  expect not fresh().is_won()
  attempt = after("A>C")
  expect attempt.game.dustpan() == ['B'] and attempt.losses().is_empty() and attempt.is_won()
}

test "a box that the other handle holds stays until that lets go too" {
  expect after("q>B A>C").game.dustpan().is_empty() and not after("q>B A>C").is_won()
  expect after("q>B A>C q>A").is_won()
}

test "a hasty move loses boxes that the goal needs" { expect after("B>A").losses() == ['C', 'D'] }

test "a move is refused if it's too far, changes nothing, or isn't from an arrow to another box" {
  move = arrows(each("A>D", "A>B", "A>A", "A>p", "D>C", "A~C"))[0]
  var attempt = fresh()
  expect not attempt.play(move) and attempt == fresh()
}

test "a swept box can't point or be pointed at" {
  var attempt = after("A>C")
  expect not attempt.play(arrows(each("q>B", "B>A"))[0])
}

test "undo goes back a move at a time, and stops at the start" {
  var attempt = after("A>C C>A")
  expect attempt.game.dustpan() == ['B', 'D']
  attempt.undo()
  expect attempt == after("A>C")
  attempt.undo()
  attempt.undo()
  expect attempt == fresh()
}
