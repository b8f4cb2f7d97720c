// All that a maker chooses about a level, and the level that comes of it.
import bytes { Bytes }
import ../levels/level { Level }
import ../rules/attempt
import ../rules/puzzle { Puzzle }
import ../rules/reach { Arrow, is_handle, is_reachable }
import ../rules/solver
import ../rules/winning { can_win_in }
import ./layout { Layout, Place }
import ./roominess
import ./solution { Solution, declare }

pub const longest_title = 40
pub const longest_brief = 200

// This may come from anyone. It has no goal or par, since those could be lies.
pub data Design {
  title: Text,
  brief: Text,
  places: List<Place>,
  arrows: List<Arrow>,
  solution: List<Arrow>,
}

// Links that are already out there hold these bytes.
pub Design is Bytes { is_saved = true }

pub fn is_title(text: Str) -> Bool { 1 <= text.char_count() <= longest_title }
pub fn is_brief(text: Str) -> Bool { text.char_count() <= longest_brief }

// This is none if the design breaks any rule.
pub fn Design.to_level(self) -> Level? {
  claim if result is some(made) { has_true_par(made) and is_made_from(made, self) }
  claim if result is not none {
    layout.keeps_the_rules(@places, @arrows)
      and (every place in @places { is_handle(place.node) or is_reachable(@arrows, place.node) })
      and 1 <= @solution.size <= 40
  }

  if not is_title(@title) or not is_brief(@brief) { return none }
  start = Layout(@places, @arrows) catch _ { return none }
  Level { ..untitled(try declare(start, @solution)), title: @title, brief: @brief }
}

// The level can be won in its par, and in no fewer moves unless it's roomy. If it is, its hints
// come from a solution to that same puzzle.
pub spec fn has_true_par(made: Level) -> Bool {
  can_win_in(made.puzzle, made.puzzle.start, made.par)
    and if made.kind is :made(:roomy(solution)) {
      identical(solution.won.puzzle, made.puzzle) and made.par == solution.won.game.turns.size
    } else {
      every fewer in 0..made.par { not can_win_in(made.puzzle, made.puzzle.start, fewer) }
    }
}

// The level has the design's words, places and start, and the design's solution ends at its goal.
pub spec fn is_made_from(made: Level, design: Design) -> Bool {
  made.title == design.title
    and made.brief == design.brief
    and layout.has_just(made.puzzle.floor, design.places)
    and made.puzzle.start.arrows == design.arrows
    and any solution: Solution {
      identical(solution.won.puzzle, made.puzzle)
        and solution.won.game.turns.map(turn => turn.move) == design.solution
    }
}

// A solution's level, without its words. This can take a second or two.
pub fn untitled(solution: Solution) -> Level {
  claim has_true_par(result) and identical(result.puzzle, solution.won.puzzle)

  made = solution.won.puzzle
  proof attempt.turns_are_a_win(solution.won)
  roomy = Level {
    id: id_of(made),
    title: "",
    brief: "",
    lesson: "",
    par: solution.won.game.turns.size,
    puzzle: made,
    kind: :made(:roomy(solution)),
  }

  if roominess.is_roomy(made) { return roomy }
  shortest = solver.solve(made, made.start) else panic("its maker has won it")
  Level { ..roomy, par: shortest.size, kind: :made(:searchable) }
}

// This spells out the places, the start and the goal, in an order that doesn't depend on how they
// were made. Results are saved under it, so it mustn't change.
fn id_of(made: Puzzle) -> Text {
  spots = made.floor.spots.map((node, spot) => "{node}@{spot.x},{spot.y}").sorted().join(" ")
  "made: {spots}; {spelled(made.start.arrows)}; {spelled(made.goal.arrows)}"
}

fn spelled(arrows: [Arrow]) -> Text {
  arrows.map(arrow => "{arrow.owner}.{arrow.field.name}={arrow.target}").sorted().join(" ")
}
