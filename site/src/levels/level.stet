import ../rules/floor { Floor }
import ../rules/notation
import ../rules/puzzle { Puzzle }

pub data Level {
  // This is in the level's address and in saved scores, so it mustn't change.
  key id: Text,
  title: Text,
  brief: Text,
  // What the level has to do with real programs, which is shown once it's won.
  lesson: Text,
  // The fewest moves that win.
  par: Int,
  puzzle: Puzzle,
}

// The levels are constants, so a flaw in one stops the build.
pub fn puzzle(places: Str, start: Str, goal: Str) -> Puzzle {
  Puzzle(Floor(notation.places(places)), notation.arrows(start), notation.arrows(goal))
}
