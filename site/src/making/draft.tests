import ../levels/course { levels }
import ../rules/model { Position, position_of }
import ../rules/notation { arrows }
import ../rules/reach { Node }
import ./samples { laid_out, places, small_draft }
import ./solution { declare, rehearse, without_detours }

test "every level's start can be copied, and is ready to be played" {
  puzzle = levels[each(0..levels.size)].puzzle
  copied = start_of(puzzle)
  expect copied.floor() == puzzle.floor
    and copied.arrows == puzzle.start.arrows
    and copied.is_ready()
}

// Makes an edit as a maker who has already said yes.
fn objection_to(edit draft: Draft, change: Edit) -> Objection? {
  reply = draft.carry_out(:change(change), agreed: copy draft) catch objection { return objection }
  expect reply is :done
  none
}

// A is at (250, 250), so C is exactly 240 from it at (442, 394).
test "a piece can go as far as the maker's moves reach, and no further" {
  stretched = arrows("A>C")[0]
  (before, reason) = each(
    (small_draft("", solution: "A>C"), Objection.solution_too_far(stretched)),
    (small_draft("A>C", solution: "A>C"), Objection.solution_too_far(stretched)),
    (small_draft("A>C", solution: ""), Objection.move_too_far(stretched)),
    (small_draft("q>C A>C", solution: "q>C"), Objection.move_too_far(stretched)),
  )
  var draft = copy before
  expect objection_to(edit draft, :move(places("B@430,170")[0])) is none
  expect objection_to(edit draft, :move(places("C@442,394")[0])) is none
  expect draft == Draft { ..before, start: draft.start } and draft.start.places[4].x == 442
  kept = copy draft
  expect objection_to(edit draft, :move(places("C@443,394")[0])) == reason and draft == kept
}

test "a saved move that could never be made holds no piece in place" {
  var draft = small_draft("A>Z", solution: "p>B")
  expect objection_to(edit draft, :move(places("B@450,130")[0])) is none
}

test "adding, removing, drawing and erasing each discard the moves and the goal" {
  var draft = small_draft("q>C A>C", solution: "q>C")
  change = each(
    Edit.add(places("D@620,150")[0]),
    :remove('B'),
    :draw(arrows("C~B")[0]),
    :erase(arrows("B>C")[0]),
  )
  expect objection_to(edit draft, change) is none
  expect draft.moves.is_empty() and draft.solution.is_empty()
}

type Few = Int where 0 <= it < 8

type Step =
  | play(u8)
  | undo
  | declare_goal
  | shift(piece: Few, across: Few, down: Few)
  | rename(piece: Few, name: Few)

// These are too few to make a solution that's too long to declare.
type Steps = List<Step> where it.size <= 36

// The positions that some moves pass through, by the model, or none if it refuses one. Each piece
// goes by its number in the layout, so these shouldn't depend on its name or its place.
fn trail(start: Layout, moves: [Arrow]) -> List<List<(Int?, Int, Int?)>>? {
  floor = start.floor()
  var positions: List<Position> = [start.arrows]
  for at, move in moves {
    if not model.moves_from(floor, positions[at]).has(move) { return none }
    positions.push(model.after_move(positions[at], move))
  }

  nodes = start.places.map(place => place.node)
  positions.map(
    position => position.map(
      arrow => (nodes.find(arrow.owner), Int(arrow.field), nodes.find(arrow.target))
    )
  )
}

fn expect_keeps(edit draft: Draft, change: Edit) {
  before = copy draft
  objection = objection_to(edit draft, change)
  if objection is not none { expect draft == before }
  if objection is some(:solution_too_far(_) | :move_too_far(_)) {
    moved = before.start.after(change)
    expect trail(moved, before.moves) is none or trail(moved, before.solution) is none
  }

  for (earlier, now) in [(before.moves, draft.moves), (before.solution, draft.solution)] {
    expect trail(draft.start, now) is some(found) and found == trail(before.start, earlier)
  }

  expect (declare(draft.start, draft.solution) is none) == before.solution.is_empty()
}

test "through any moving and renaming, a model sees the same game and the same goal" (
  steps: Steps,
) {
  var draft = Draft {
    start: laid_out(
      "p@100,250 q@650,250 A@290,170 B@460,170 C@460,330 D@290,330",
      "p>A>B>C>D q>C~B",
    ),
    moves: arrows("A>C q>B q>C"),
    solution: arrows("q>B B>D"),
  }

  for step in steps {
    game = rehearse(draft.start, draft.moves) else panic("the layout is ready")
    match step {
      :play(pick) => {
        choices = model.moves_from(game.floor, position_of(game.memory))
        if not choices.is_empty() { draft.moves.push(choices[Int(pick) % choices.size]) }
      }
      :undo => _ = draft.moves.pop()
      :declare_goal => draft.solution = without_detours(game)
      :shift(piece, across, down) => {
        from = draft.start.places[piece % 6]
        expect_keeps(edit draft, :move(Place {
          ..from,
          x: from.x + (across - 4) * 15,
          y: from.y + (down - 4) * 15,
        }))
      }
      :rename(piece, name) => expect_keeps(
        edit draft,
        :rename(draft.start.places[piece % 6].node, "ABCDE★1p".chars.list()[name]),
      )
    }
  }
}
