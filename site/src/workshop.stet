// The one draft that's saved in this browser.
import storage
import ./making/draft { Draft, bare }
import ./making/layout { Edit }
import ./making/solution { most_moves }
import ./making/design
import ./rules/attempt { Attempt }

live saved = storage.slot("draft", Draft { start: bare })

pub live start = @saved.value.start
live moves = @saved.value.moves
live declared = @saved.value.solution

pub live has_moves = not @moves.is_empty() or not @declared.is_empty()

// The maker's game, once the layout is ready for one.
pub live rehearsal = solution.rehearse(@start, @moves)

// The level without its words, once it has a goal. So typing them doesn't repeat the search.
pub live finished = solution.declare(@start, @declared).map(route => design.untitled(route))

pub fn change_layout(change: Edit) { @saved.change(it => it.change_layout(change)) }

pub fn save(game: Attempt) { @saved.change(it => it.moves = game.moves_made()) }

// Returns false, and changes nothing, if the solution would be too short or too long.
pub fn declare_goal(game: Attempt) -> Bool {
  way = solution.without_detours(game)
  if not 1 <= way.size <= most_moves { return false }
  @saved.change(it => it.solution = copy way)
  true
}
