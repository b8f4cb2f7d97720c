import ../rules/attempt { resume }
import ../rules/model { Position, position_of }
import ../rules/notation { arrows }
import ./samples { laid_out, small_arrows, small_board, small_places }

fn after(moves: Str) -> Game {
  rehearse(small_board(), arrows(moves)) else panic("the small board is ready")
}

test "a layout can't be played until every box is held, and both handles have arrows" {
  (extra, start) = each(
    ("", "p>A>B>C"),
    (" X@620,150", small_arrows),
    (" X@620,150 Y@620,350", "{small_arrows} X>Y>X"),
  )
  expect rehearse(laid_out(small_places + extra, start), []) is none
}

test "moves that return to an earlier position are dropped, but a sweep makes a new one" {
  expect without_detours(after("q>C q>A")).is_empty()
  expect without_detours(after("q>C B>A B>C A>C")) == arrows("q>C A>C")
  expect without_detours(after("q>C A>C q>A")) == arrows("q>C A>C q>A")
}

test "the goal is where the solution leads" {
  expect declare(small_board(), arrows("q>C A>C q>A"))?.won.puzzle.goal.arrows
    == arrows("p>A>C q>A")
}

test "a solution is refused if it's empty, has a detour, or has a move that the rules refuse" {
  expect declare(small_board(), arrows(each("", "q>C q>A", "q>C q>A A>C", "p>B", "A>C q>B")))
    is none
}

// Its boxes are all near each other.
fn square() -> Layout {
  laid_out("p@60,170 q@480,170 A@200,100 B@340,100 C@340,240 D@200,240", "p>A>B>C>D>A q>C~B~A")
}

test "a solution can have 40 moves, and not 41" {
  moves = model.wander(square().floor(), Memory(square().arrows), 41)
  for count in 1..=41 {
    expect (declare(square(), moves[..count]) is none) == (count == 41)
  }
}

type Picks = List<u8> where it.size <= 60

test "detours are dropped just as they are in a model, and what's left can be declared" (
  picks: Picks,
) {
  for start in [small_board(), square()] {
    var game = rehearse(start, []) else panic("both are ready")
    var trail: List<Position> = [position_of(game.memory)], kept = List<Arrow>()
    for pick in picks {
      now = trail[kept.size]
      choices = model.moves_from(game.floor, now)
      if choices.is_empty() { break }
      move = choices[Int(pick) % choices.size]
      next = model.after_move(now, move)
      kept.push(move)
      trail.push(next)
      while trail.count(position => position == next) > 1 or trail.last() != next {
        _ = trail.pop()
        _ = kept.pop()
      }

      expect game.play(move) and without_detours(game) == kept
    }

    goal = declare(start, kept).map(found => position_of(found.won.puzzle.goal))
    expect goal == if 1 <= kept.size <= 40 { some(position_of(game.memory)) } else { none }
  }
}

test "a hint follows the solution from wherever it's joined, or else leads back to it" {
  solution = declare(small_board(), arrows("q>C B>A A>C")) else panic("that's a solution")
  (moves, advice) = each(
    ("", some(Hint.try_move(arrows("q>C")[0], 3))),
    ("q>C B>A B>C", some(:try_move(arrows("B>A")[0], 2))),
    ("q>C q>A A>C", some(:go_back(1))),
    ("q>C A>C", none),
  )
  expect solution.hint(resume(solution.won.puzzle, arrows(moves))) == advice
}
