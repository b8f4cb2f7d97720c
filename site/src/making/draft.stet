// A level that's being made.
import json { Json }
import ../rules/floor { Floor }
import ../rules/puzzle { Puzzle }
import ../rules/reach { Arrow }
import ./layout { Edit, Layout, Place, Refusal }
import ./solution { most_moves, rehearse, without_detours }

pub const bare =
  Layout([Place { node: 'p', x: 100, y: 150 }, Place { node: 'q', x: 100, y: 350 }], [])

pub fn start_of(copied: Puzzle) -> Layout {
  places = copied.floor.spots.map((node, spot) => Place { node, x: spot.x, y: spot.y })
  Layout(places, copied.start.arrows) catch _ { panic("every level keeps the rules of a layout") }
}

pub data Draft {
  start: Layout,
  // The maker's game so far, with its detours, so that Undo works as usual.
  moves: List<Arrow> = [],
  // The way to the goal that was last declared, which is empty if there's no goal.
  solution: List<Arrow> = [],
  title: Text = "Untitled",
  brief: Text = "",
}

pub Draft is Json

pub fn Draft.has_work(self) -> Bool { not @moves.is_empty() or not @solution.is_empty() }

// What a maker can ask for that may cost them their moves or their goal.
pub type Request = change(Edit) | start_over | declare_goal

// Why a request is refused.
pub type Objection =
  | bad_layout(Refusal)
  | solution_too_far(Arrow)
  | move_too_far(Arrow)
  | bad_length(moves: Int)

// Returns false, and changes nothing, if the maker has to be asked first. `agreed` is the draft
// that they last said yes about, so a yes doesn't cover work that another tab has added since.
pub fn Draft.carry_out(edit self, request: Request, agreed: Draft?) -> Bool {
  claim if fails { identical(self, old self) } else { result or identical(self, old self) }

  // Without a yes, no move is lost, and a declared solution stays.
  claim agreed == old self or keeps_the_work(old self, self, request)

  // They're asked just when there's something to lose, and never if the request would be refused.
  claim if succeeds {
    result == (agreed == old self or not is_costly(old self, request))
  }

  claim fails == (old self).after(request) fails _
  claim if succeeds and result { (old self).after(request) returns self }

  wanted = @after(request)
  is_loss = match request {
    :change(:move(_) | :rename(_, _)) => false
    else => wanted.moves != @moves or (wanted.solution != @solution and not @solution.is_empty())
  }

  if is_loss and agreed != self { return false }
  self = wanted
  true
}

spec fn keeps_the_work(before: Draft, after: Draft, request: Request) -> Bool {
  (after.moves == before.moves
      and (after.solution == before.solution or before.solution.is_empty()))
    or (request is :change(:rename(box, name))
      and layout.are_renamed(before.moves, after.moves, box, name)
      and layout.are_renamed(before.solution, after.solution, box, name))
}

spec fn is_costly(draft: Draft, request: Request) -> Bool {
  match request {
    :change(change) => change is :add(_) | :remove(_) | :draw(_) | :erase(_)
      and draft.moves.size + draft.solution.size > 0
      and draft.start.after(change) returns changed
      and changed != draft.start
    :start_over => draft.moves.size > 0
    :declare_goal => draft.solution.size > 0 and draft.way_to_floor() != draft.solution
  }
}

fn Draft.after(self, request: Request) -> Draft {
  var wanted = copy self
  match request {
    :change(change) => wanted.change_layout(change)
    :start_over => wanted.moves = []
    :declare_goal => {
      way = @way_to_floor()
      if not 1 <= way.size <= most_moves { fail Objection.bad_length(way.size) }
      wanted.solution = way
    }
  }

  wanted
}

// The solution that declaring the goal now would keep.
fn Draft.way_to_floor(self) -> List<Arrow> {
  rehearse(@start, @moves).map(game => without_detours(game)) else []
}

pub fn Draft.change_layout(edit self, change: Edit) {
  claim if fails { identical(self, old self) }
  claim @title == old @title and @brief == old @brief

  claim if @start == old @start { self == old self }

  // Beyond the layout's own rules, an edit is refused just when it would put a move out of reach.
  claim if (old @start).after(change) returns wanted {
    (before, after) = ((old @start).floor(), wanted.floor())
    succeeds
        == (wanted == old @start
          or change is not :move(_)
          or (stay_in_reach(old @moves, before, after)
            and stay_in_reach(old @solution, before, after)))
      and if succeeds { @start == wanted }
  } else {
    fails
  }

  // A goal never outlives the boxes and arrows that it was set among.
  claim if @start != old @start and change is not :move(_) | :rename(_, _) {
    @moves.is_empty() and @solution.is_empty()
  }

  claim if change is :move(_) { @moves == old @moves and @solution == old @solution }
  claim if @start != old @start and change is :rename(box, name) {
    layout.are_renamed(old @moves, @moves, box, name)
      and layout.are_renamed(old @solution, @solution, box, name)
  }

  changed = @start.after(change) catch refusal { fail Objection.bad_layout(refusal) }
  if changed == @start { return }
  match change {
    :move(_) => @check_reach(changed)
    :rename(box, name) => {
      @moves = layout.renamed_arrows(@moves, box, name)
      @solution = layout.renamed_arrows(@solution, box, name)
    }
    :add(_) | :remove(_) | :draw(_) | :erase(_) => {
      @moves = []
      @solution = []
    }
  }

  @start = changed
}

// The maker's moves are replayed from the start, so one that no longer reached would be lost, along
// with all that come after it.
fn Draft.check_reach(self, changed: Layout) {
  (before, after) = (@start.floor(), changed.floor())
  if first_cut_off(@solution, before, after) is some(move) { fail Objection.solution_too_far(move) }
  if first_cut_off(@moves, before, after) is some(move) { fail Objection.move_too_far(move) }
}

fn first_cut_off(moves: [Arrow], before: Floor, after: Floor) -> Arrow? {
  moves.first_where(
    move => before.is_near(move.owner, move.target) and not after.is_near(move.owner, move.target)
  )
}

spec fn stay_in_reach(moves: [Arrow], before: Floor, after: Floor) -> Bool {
  every move in moves {
    if before.are_neighbors(move.owner, move.target) {
      after.are_neighbors(move.owner, move.target)
    }
  }
}
