// The one draft that's saved in this browser. Only this file can change it, so no control can go
// around the questions that `grant` and `begin` ask.
import storage
import worker
import widgets/dialog
import ./levels/level { Level }
import ./making/draft { Draft, Request, bare }
import ./making/layout { Layout }
import ./making/solution { Solution }
import ./making/design { Design, is_brief, is_title }
import ./making/link
import ./rules/game { Game }
import ./words

live saved = storage.slot("draft", Draft { start: bare })

pub live has_draft = @saved.found is not none
pub live start = @saved.value.start
pub live title = @saved.value.title
pub live brief = @saved.value.brief
live moves = @saved.value.moves
live declared_moves = @saved.value.solution

pub live has_work = @saved.value.has_work()

// The maker's game, once the layout is ready for one.
pub live rehearsal = solution.rehearse(@start, @moves)

// The solution that declaring the goal now would keep.
pub live way_to_floor = draft.way_to_floor(@rehearsal)

// The way to the goal, once there is one. The goal's picture and the link need no more than this.
pub live declared = solution.declare(@start, @declared_moves)

// The level that the latest search made, and the solution that it was given.
var searched: (Solution, Level)? = none

// The level without its words, once its par has been found for the draft as it is now.
pub live finished: Level? = match @searched {
  some((given, made)) if given == @declared => made
  else => none
}

// The part of the draft's link that holds the level, if it would open.
pub live packed: Text? = if @declared is not none and is_title(@title) and is_brief(@brief) {
  link.write(Design {
    title: @title,
    brief: @brief,
    places: @start.places,
    arrows: @start.arrows,
    solution: @declared_moves,
  })
} else {
  none
}

// The search can take seconds, so it's left to a worker, unless none can be loaded.
pub fn find_par() {
  if @finished is not none { return }
  given = @declared else return
  made = await worker.run(() => design.untitled(given)) else design.untitled(given)
  @searched = (given, made)
}

pub fn set_title(text: Str) { @saved.change(it => it.title = text) }
pub fn set_brief(text: Str) { @saved.change(it => it.brief = text) }

// If this tab has missed another's moves, it catches up with those instead of overwriting them.
pub fn save(game: Game) {
  seen = copy @moves
  @saved.change(it => if it.moves == seen { it.moves = game.moves_made() })
}

// Asks first, if the request would cost the maker any work. Returns false if they say no.
pub fn grant(request: Request) -> Bool {
  var agreed: Draft? = none
  while @saved.change(it => it.carry_out(request, agreed)) is :ask_about(at_stake) {
    is_agreed = await dialog.confirm(
      words.question(request),
      detail: words.loss(request, at_stake),
      accept: "Yes, discard",
      decline: "No, keep",
      is_destructive: true,
    )
    if not is_agreed { return false }
    agreed = at_stake
  }

  true
}

// Asks first, if there's any draft to replace, even an empty one. Returns false if they say no.
pub fn begin(from: Layout) -> Bool {
  // A tab that was asleep may not have heard of the draft.
  @saved.read_again()
  if @has_draft {
    is_agreed = await dialog.confirm(
      "Replace your draft?",
      detail: "This browser keeps one draft, so “{@title}” will be lost.",
      accept: "Replace",
      is_destructive: true,
    )
    if not is_agreed { return false }
  }

  @saved.set(Draft { start: from })
  true
}
