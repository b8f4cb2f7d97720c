import ../levels/course { levels }
import ../rules/model

test "a level is roomy just when the model finds more hopeful positions than the limit" {
  set_time_limit(2m)
  puzzle = levels[each(0..levels.size)].puzzle
  count = model.explore(puzzle).paths
    .count((position, _) => puzzle.goal.boxes.all(box => model.boxes_in(position).has(box)))
  expect is_roomy(puzzle, limit: count - 1) and not is_roomy(puzzle, limit: count)
}
