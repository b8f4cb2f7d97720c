import ../making/solution { Solution }
import ../rules/attempt { Attempt }
import ../rules/solver { Hint }
import ../rules/floor { Floor }
import ../rules/notation
import ../rules/puzzle { Puzzle }

pub type Kind = built_in | made(Roominess)

// A roomy level has too many positions to search, so it goes by its maker's solution.
pub type Roominess = searchable | roomy(Solution)

pub data Level {
  // This is in saved scores, and in a built-in level's address, so it mustn't change.
  key id: Text,
  title: Text,
  brief: Text,
  // What the level has to do with real programs, which is shown once it's won.
  lesson: Text,
  // The fewest moves that win, or in a roomy level the moves that its maker took.
  par: Int,
  puzzle: Puzzle,
  kind: Kind = :built_in,
}

pub fn Level.is_roomy(self) -> Bool { @kind is :made(:roomy(_)) }

pub fn Level.hint(self, attempt: Attempt) -> Hint? {
  if @kind is :made(:roomy(solution)) { solution.hint(attempt) } else { solver.hint(attempt) }
}

// The levels are constants, so a flaw in one stops the build.
pub fn puzzle(places: Str, start: Str, goal: Str) -> Puzzle {
  Puzzle(Floor(notation.places(places)), notation.arrows(start), notation.arrows(goal))
}
