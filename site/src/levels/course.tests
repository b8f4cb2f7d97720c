import ../rules/floor { stretch }
import ../rules/model
import ../rules/reach { handles, is_handle }
import ../rules/solver

test "each level can be won, and its par is the fewest moves that do it" {
  chosen = levels[each(0..levels.size)]
  expect solver.solve(chosen.puzzle, chosen.puzzle.start)?.size == chosen.par
}

test "each level's par is also the fewest moves in a model that tries every position" {
  set_time_limit(2m)
  chosen = levels[each(0..levels.size)]
  start = model.position_of(chosen.puzzle.start)
  expect model.explore(chosen.puzzle).moves_to_win.get(start) == chosen.par
}

test "each level starts with every box that it places, and both handles in use" {
  puzzle = levels[each(0..levels.size)].puzzle
  expect (puzzle.start.boxes + handles).sorted() == puzzle.floor.spots.keys().sorted()
  expect puzzle.start.arrows.count(arrow => is_handle(arrow.owner)) == 2
}

test "each arrow of a level has a tail of its own, and starts at a nearby box" {
  puzzle = levels[each(0..levels.size)].puzzle
  for arrow in puzzle.start.arrows {
    expect puzzle.start.arrows.count(other => other.shares_tail(arrow)) == 1
    expect puzzle.floor.is_near(arrow.owner, arrow.target)
  }
}

test "no box is so close to the limit of an arrow that the eye can't tell which side it's on" {
  puzzle = levels[each(0..levels.size)].puzzle
  for arrow in puzzle.start.arrows {
    for box in puzzle.start.boxes {
      (from, to) = (puzzle.floor.spot(arrow.owner), puzzle.floor.spot(box))
      distance = F64((to.x - from.x).pow(2) + (to.y - from.y).pow(2)).sqrt()
      expect not F64(stretch - 10) < distance < F64(stretch + 20)
    }
  }
}

test "levels have ids of their own, and follow each other across chapters" {
  expect levels.map(number) == List.filled_by(18, at => at + 1)
  expect after(chains.levels[4])?.id == "ring" and after(levels[17]) is none
  expect find("nowhere") is none
}
