import ../levels/course { levels }
import ./attempt { Attempt }
import ./interpreter
import ./model { position_of }
import ./notation { arrows }
import ./solver

fn written(before: Str, move: Str) -> Text {
  assignment(Turn { before: Memory(arrows(before)), move: arrows(move)[0], swept: [] })
}

test "each side of an assignment starts from the nearer handle, as things stood before the move" {
  expect written("p>A>B>C>D q>C", "q>B") == "q = p.next"
  expect written("p>A>B>C>D q>C", "D>A") == "q.next.next = p"
  expect written(`p>4/2/1 2\3 4\5 q>5`, "4/3") == "p.left = p.left.right"
}

fn check_code(attempt: Attempt) {
  now = position_of(attempt.game.memory)
  lines = program(attempt.game.turns).lines().map(line => "{line}")
  expect interpreter.run(position_of(attempt.puzzle.start), lines) == now

  // The caption says what a box is held as.
  for box in attempt.game.memory.boxes {
    chain = chain_to(attempt.game.memory, box) else panic("a box on the floor has no chain")
    expect interpreter.look_up(now, expression(chain)).target == box
  }
}

test "running the code of each level's shortest win turns its start into its goal" {
  puzzle = levels[each(0..levels.size)].puzzle
  var attempt = Attempt(puzzle)
  for move in solver.solve(puzzle, puzzle.start) else [] {
    expect attempt.play(move)
    check_code(attempt)
  }

  expect attempt.is_won()
}

// A careful move sweeps no arrow. Without them, most runs would soon have nothing left to move.
type Step = careful_move(pick: u8) | any_move(pick: u8) | undo

test "after any moves and undos, running the code gives the arrows on the floor" (
  steps: List<Step>,
) {
  set_time_limit(2m)
  for level in levels {
    var attempt = Attempt(level.puzzle)
    for step in steps {
      now = position_of(attempt.game.memory)
      var choices = model.moves_from(level.puzzle.floor, now)
      if step is :careful_move(_) {
        choices.retain(move => model.after_move(now, move).size == now.size)
      }

      match step {
        :undo => attempt.undo()
        :careful_move(pick) | :any_move(pick) => if not choices.is_empty() {
          expect attempt.play(choices[Int(pick) % choices.size])
        }
      }

      check_code(attempt)
    }
  }
}
