import ./floor { Floor }
import ./notation { arrows }

// The boxes stand in a row, and each is only near its neighbors. Only q is near B.
fn solve_row(start: Str, goal: Str) -> List<Arrow>? {
  floor = Floor([('p', 0, 0), ('q', 300, 150), ('A', 200, 0), ('B', 400, 0), ('C', 600, 0)])
  puzzle = Puzzle(floor, arrows(start), arrows(goal))
  solve(puzzle, puzzle.start)
}

test "the goal itself needs no moves" { expect solve_row("p>A>B q>A", "p>A>B q>A") == arrows("") }

test "it finds the shortest way" {
  expect solve_row("p>A>B>C q>A", "p>A>B>A q>A") == arrows("B>A")
}

test "it gives up when every box is there and the goal is still out of reach" {
  expect solve_row("p>A>B>C q>A", "p>A>C q>B>C") is none
}
