import ../levels/course { levels }
import ./attempt { resume }
import ./floor { Floor }
import ./model { Atlas, position_of }
import ./notation { arrows }

// The boxes stand in a row, and each is only near its neighbors. Only q is near B.
fn solve_row(start: Str, goal: Str) -> List<Arrow>? {
  floor = Floor([('p', 0, 0), ('q', 300, 150), ('A', 200, 0), ('B', 400, 0), ('C', 600, 0)])
  puzzle = Puzzle(floor, arrows(start), arrows(goal))
  solve(puzzle, puzzle.start)
}

test "the goal itself needs no moves" { expect solve_row("p>A>B q>A", "p>A>B q>A") == arrows("") }

test "it finds the shortest way" {
  expect solve_row("p>A>B>C q>A", "p>A>B>A q>A") == arrows("B>A")
}

test "it gives up when every box is there and the goal is still out of reach" {
  expect solve_row("p>A>B>C q>A", "p>A>C q>B>C") is none
}

fn played(level_id: Str, path: [Arrow]) -> Attempt {
  level = course.find(level_id) else panic("there's no such level")
  var attempt = Attempt(level.puzzle)
  for move in path { expect attempt.play(move) }
  attempt
}

test "at a dead end that has lost nothing that the goal needs, the hint is to go back" {
  attempt = played("prune", arrows(`p>2 5/6 5\4 p>5`))
  expect attempt.losses().is_empty() and hint(attempt) == :go_back(1)
}

test "after a detour, the hint goes on from where things stand" {
  expect hint(played("roundabout", arrows("p>D p>A"))) is some(:try_move(_, 6))
  expect hint(played("ring", arrows("D>C"))) == :try_move(arrows("G>O")[0], 1)
  expect hint(played("prune", arrows(`p>2 5/4 5\6`))) == :try_move(arrows("p>5")[0], 1)
}

// Swapping A's arrows takes H's help, and q's four boxes make a thousand positions out of each dead
// end. Searching those again for each move would take this far past its time limit.
test "a hint stays quick, however long the player has wandered in a dead end" {
  set_time_limit(20s)
  floor = Floor(
    notation.places(
      "p@40,40 A@60,220 B@240,200 C@80,400 H@260,380 q@600,60 W@530,200 X@670,200 Y@670,340 Z@530,340"
    )
  )
  aside = "q>W>X>Y>Z>W W~X X~Y"
  puzzle = Puzzle(floor, arrows(`p>A/B>H>B A\C ` + aside), arrows(`p>A/C A\B>A ` + aside))
  attempt = resume(puzzle, arrows("B>A" + " q>X q>W".repeat(4_000)))
  expect attempt.losses().is_empty() and hint(attempt) == :go_back(8_001)
}

fn check_hint(attempt: Attempt, atlas: Atlas) {
  now = position_of(attempt.game.memory)
  match hint(attempt) {
    none => expect atlas.moves_to_win.get(now) == 0
    some(:try_move(move, left)) => {
      expect model.moves_from(attempt.puzzle.floor, now).has(move)
      expect atlas.moves_to_win.get(now) == left
      expect atlas.moves_to_win.get(model.after_move(now, move)) == left - 1
    }
    some(:go_back(undos)) => {
      expect not atlas.moves_to_win.has(now)
      expect attempt.game.turns.find_last_where(
        turn => atlas.moves_to_win.has(position_of(turn.before))
      ) == attempt.game.turns.size - undos
    }
  }
}

test "hints agree with the model at every dead end, and after a spread of detours and losses" {
  set_time_limit(5m)
  level = levels[each(0..levels.size)]
  atlas = model.explore(level.puzzle)
  var winnable = List<List<Arrow>>(), lost = List<List<Arrow>>()
  for position, path in atlas.paths {
    boxes = model.boxes_in(position)
    if atlas.moves_to_win.has(position) {
      winnable.push(path)
    } else if level.puzzle.goal.boxes.all(box => boxes.has(box)) {
      check_hint(played(level.id, path), atlas)
    } else {
      lost.push(path)
    }
  }

  // A hint may search every winnable position while the page waits, and this many take a second or
  // two. If a new level has more, spread its boxes out.
  expect winnable.size <= 25_000

  // For the same reason, a level that has more of them gets fewer hints here.
  samples = max(5, 10_000 / winnable.size)
  for paths in [winnable, lost] {
    for group in paths.chunks(paths.size.ceil_div(samples)) {
      check_hint(played(level.id, group[0]), atlas)
    }
  }
}
