// The one draft that's saved in this browser.
import storage
import ./making/draft { Draft, bare }
import ./making/layout { Edit, Layout }
import ./making/solution { most_moves }
import ./making/design { Design, is_brief, is_title }
import ./making/link
import ./rules/attempt { Attempt }

live saved = storage.slot("draft", Draft { start: bare })

pub live has_draft = @saved.found is not none
pub live start = @saved.value.start
pub live title = @saved.value.title
pub live brief = @saved.value.brief
live moves = @saved.value.moves
live declared = @saved.value.solution

pub live has_moves = not @moves.is_empty() or not @declared.is_empty()

// The maker's game, once the layout is ready for one.
pub live rehearsal = solution.rehearse(@start, @moves)

// The level without its words, once it has a goal. So typing them doesn't repeat the search.
pub live finished = solution.declare(@start, @declared).map(route => design.untitled(route))

// The part of the draft's link that holds the level, if it would open.
pub live packed: Text? = if @finished is not none and is_title(@title) and is_brief(@brief) {
  link.write(Design {
    title: @title,
    brief: @brief,
    places: @start.places,
    arrows: @start.arrows,
    solution: @declared,
  })
} else {
  none
}

pub fn begin(from: Layout) { @saved.set(Draft { start: from }) }

pub fn set_title(text: Str) { @saved.change(it => it.title = text) }
pub fn set_brief(text: Str) { @saved.change(it => it.brief = text) }

pub fn change_layout(change: Edit) { @saved.change(it => it.change_layout(change)) }

pub fn save(game: Attempt) { @saved.change(it => it.moves = game.moves_made()) }

// Returns false, and changes nothing, if the solution would be too short or too long.
pub fn declare_goal(game: Attempt) -> Bool {
  way = solution.without_detours(game)
  if not 1 <= way.size <= most_moves { return false }
  @saved.change(it => it.solution = copy way)
  true
}
