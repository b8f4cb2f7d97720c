import ../levels/course { levels }

test "every level's start can be copied, and is ready to be played" {
  puzzle = levels[each(0..levels.size)].puzzle
  copied = start_of(puzzle)
  expect copied.floor() == puzzle.floor
    and copied.arrows == puzzle.start.arrows
    and copied.is_ready()
}
