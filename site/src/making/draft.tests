import ../levels/course { levels }
import ../rules/notation { arrows }
import ./samples { places, small_board }

test "every level's start can be copied, and is ready to be played" {
  puzzle = levels[each(0..levels.size)].puzzle
  copied = start_of(puzzle)
  expect copied.floor() == puzzle.floor
    and copied.arrows == puzzle.start.arrows
    and copied.is_ready()
}

fn played(moves: Str, solution: Str) -> Draft {
  Draft { start: small_board(), moves: arrows(moves), solution: arrows(solution) }
}

fn objection_to(edit draft: Draft, change: Edit) -> Objection? {
  draft.change_layout(change) catch objection { return objection }
  none
}

// A is at (250, 250), so C is exactly 240 from it at (442, 394).
test "a piece can go as far as the maker's moves reach, and no further" {
  stretched = arrows("A>C")[0]
  (before, reason) = each(
    (played("", solution: "A>C"), Objection.solution_too_far(stretched)),
    (played("A>C", solution: "A>C"), Objection.solution_too_far(stretched)),
    (played("A>C", solution: ""), Objection.move_too_far(stretched)),
    (played("q>C A>C", solution: "q>C"), Objection.move_too_far(stretched)),
  )
  var draft = copy before
  expect objection_to(edit draft, :move(places("B@430,170")[0])) is none
  expect objection_to(edit draft, :move(places("C@442,394")[0])) is none
  expect draft == Draft { ..before, start: draft.start } and draft.start.places[4].x == 442
  kept = copy draft
  expect objection_to(edit draft, :move(places("C@443,394")[0])) == reason and draft == kept
}

test "a saved move that could never be made holds no piece in place" {
  var draft = played("A>Z", solution: "p>B")
  expect objection_to(edit draft, :move(places("B@450,130")[0])) is none
}

test "adding, removing, drawing and erasing each discard the moves and the goal" {
  var draft = played("q>C A>C", solution: "q>C")
  draft.change_layout(
    each(
      Edit.add(places("D@620,150")[0]),
      :remove('B'),
      :draw(arrows("C~B")[0]),
      :erase(arrows("B>C")[0]),
    )
  )
  expect draft.moves.is_empty() and draft.solution.is_empty()
}
