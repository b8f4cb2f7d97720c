import ../rules/attempt { Puzzle }
import ../rules/floor { Floor }
import ../rules/memory { Memory }
import ../rules/notation

pub data Level {
  // This is in the level's address and in saved scores, so it mustn't change.
  key id: Text,
  title: Text,
  brief: Text,
  // What the level has to do with real programs, which is shown once it's won.
  lesson: Text,
  // The fewest moves that win.
  par: Int,
  puzzle: Puzzle,
}

pub fn puzzle(places: Str, start: Str, goal: Str) -> Puzzle {
  Puzzle {
    floor: Floor(notation.places(places)),
    start: Memory(notation.arrows(start)),
    goal: Memory(notation.arrows(goal)),
  }
}
