// A level that's being made.
import json { Json }
import ../rules/floor { Floor }
import ../rules/game { Game }
import ../rules/puzzle { Puzzle }
import ../rules/reach { Arrow }
import ./layout { Edit, Layout, Place, Refusal }
import ./solution { most_moves, rehearse, without_detours }

pub const bare =
  Layout([Place { node: 'p', x: 100, y: 150 }, Place { node: 'q', x: 100, y: 350 }], [])

pub fn start_of(copied: Puzzle) -> Layout {
  places = copied.floor.spots.map((node, spot) => Place { node, x: spot.x, y: spot.y })
  Layout(places, copied.start.arrows) catch _ { panic("every level keeps the rules of a layout") }
}

pub data Draft {
  start: Layout,
  // The maker's game so far, with its detours, so that Undo works as usual.
  moves: List<Arrow> = [],
  // The way to the goal that was last declared, which is empty if there's no goal.
  solution: List<Arrow> = [],
  title: Text = "Untitled",
  brief: Text = "",
}

pub Draft is Json

pub fn Draft.has_work(self) -> Bool { not @moves.is_empty() or not @solution.is_empty() }

// What a maker can ask for that may cost them their moves or their goal.
pub type Request = change(Edit) | start_over | declare_goal

// Why a request is refused.
pub type Objection =
  | bad_layout(Refusal)
  | solution_too_far(Arrow)
  | move_too_far(Arrow)
  | bad_length(moves: Int)

// What came of a request that wasn't refused. If the maker has to be asked, nothing has changed,
// and this is the draft to ask about.
pub type Reply = done | ask_about(Draft)

// `agreed` is the draft that the maker last said yes about, so a yes doesn't cover work that
// another tab has added since.
pub fn Draft.carry_out(edit self, request: Request, agreed: Draft?) -> Reply {
  claim if fails { identical(self, old self) }
  claim if succeeds and result is :ask_about(at_stake) {
    identical(self, old self) and at_stake == self
  }

  // Without a yes, no move is lost, and a declared solution stays.
  claim agreed == old self or keeps_the_work(old self, self, request)

  // They're asked just when there's something to lose, and never if the request would be refused.
  claim if succeeds {
    (result is :done) == (agreed == old self or not is_costly(old self, request))
  }

  claim fails == (old self).after(request) fails _
  claim if succeeds and result is :done { (old self).after(request) returns self }

  wanted = @after(request)
  is_loss = match request {
    :change(:move(_) | :rename(_, _)) => false
    else => wanted.moves != @moves or (wanted.solution != @solution and not @solution.is_empty())
  }

  if is_loss and agreed != self { return :ask_about(copy self) }
  self = wanted
  :done
}

spec fn keeps_the_work(before: Draft, after: Draft, request: Request) -> Bool {
  (after.moves == before.moves
      and (after.solution == before.solution or before.solution.is_empty()))
    or (request is :change(:rename(box, name))
      and layout.are_renamed(before.moves, after.moves, box, name)
      and layout.are_renamed(before.solution, after.solution, box, name))
}

spec fn is_costly(draft: Draft, request: Request) -> Bool {
  match request {
    :change(change) => change is :add(_) | :remove(_) | :draw(_) | :erase(_)
      and draft.moves.size + draft.solution.size > 0
      and draft.start.after(change) returns changed
      and changed != draft.start
    :start_over => draft.moves.size > 0
    :declare_goal =>
      draft.solution.size > 0 and way_to_floor(rehearse(draft.start, draft.moves)) != draft.solution
  }
}

// The draft that a request makes, once the maker has agreed to it.
pub fn Draft.after(self, request: Request) -> Draft {
  claim if succeeds { result.title == @title and result.brief == @brief }
  claim if succeeds and request is :change(_) and result.start == @start { result == self }

  // Beyond the layout's own rules, an edit is refused just when it would put a move out of reach.
  claim if request is :change(change) {
    if @start.after(change) returns wanted {
      (before, after) = (@start.floor(), wanted.floor())
      succeeds
          == (wanted == @start
            or change is not :move(_)
            or (stay_in_reach(@moves, before, after) and stay_in_reach(@solution, before, after)))
        and if succeeds { result.start == wanted }
    } else {
      fails
    }
  }

  // A goal never outlives the boxes and arrows that it was set among.
  claim if succeeds
      and result.start != @start
      and request is not :change(:move(_) | :rename(_, _)) {
    result.moves.is_empty() and result.solution.is_empty()
  }

  claim if succeeds and request is :change(:move(_)) {
    result.moves == @moves and result.solution == @solution
  }

  claim if succeeds and result.start != @start and request is :change(:rename(box, name)) {
    layout.are_renamed(@moves, result.moves, box, name)
      and layout.are_renamed(@solution, result.solution, box, name)
  }

  match request {
    :start_over => Draft { ..self, moves: [] }
    :declare_goal => {
      way = way_to_floor(rehearse(@start, @moves))
      if not 1 <= way.size <= most_moves { fail Objection.bad_length(way.size) }
      Draft { ..self, solution: way }
    }
    :change(change) => {
      start = @start.after(change) catch refusal { fail Objection.bad_layout(refusal) }
      if start == @start { return self }
      match change {
        :move(_) => {
          @check_reach(start)
          Draft { ..self, start }
        }
        :rename(box, name) => Draft {
          ..self,
          start,
          moves: layout.renamed_arrows(@moves, box, name),
          solution: layout.renamed_arrows(@solution, box, name),
        }
        :add(_) | :remove(_) | :draw(_) | :erase(_) => Draft {
          ..self,
          start,
          moves: [],
          solution: [],
        }
      }
    }
  }
}

// The solution that declaring the goal now would keep.
pub fn way_to_floor(rehearsal: Game?) -> List<Arrow> { rehearsal.map(without_detours) else [] }

// The maker's moves are replayed from the start, so one that no longer reached would be lost, along
// with all that come after it.
fn Draft.check_reach(self, changed: Layout) {
  (before, after) = (@start.floor(), changed.floor())
  if first_cut_off(@solution, before, after) is some(move) { fail Objection.solution_too_far(move) }
  if first_cut_off(@moves, before, after) is some(move) { fail Objection.move_too_far(move) }
}

fn first_cut_off(moves: [Arrow], before: Floor, after: Floor) -> Arrow? {
  moves.first_where(
    move => before.is_near(move.owner, move.target) and not after.is_near(move.owner, move.target)
  )
}

spec fn stay_in_reach(moves: [Arrow], before: Floor, after: Floor) -> Bool {
  every move in moves {
    if before.are_neighbors(move.owner, move.target) {
      after.are_neighbors(move.owner, move.target)
    }
  }
}
