// A level that's being made.
import json { Json }
import ../rules/puzzle { Puzzle }
import ../rules/reach { Arrow }
import ./layout { Edit, Layout, Place }

pub const bare =
  Layout([Place { node: 'p', x: 100, y: 150 }, Place { node: 'q', x: 100, y: 350 }], [])

pub fn start_of(copied: Puzzle) -> Layout {
  places = copied.floor.spots.map((node, spot) => Place { node, x: spot.x, y: spot.y })
  Layout(places, copied.start.arrows) catch _ { panic("every level keeps the rules of a layout") }
}

pub data Draft {
  start: Layout,
  // The maker's game so far, with its detours, so that Undo works as usual.
  moves: List<Arrow> = [],
  // The way to the goal that was last declared, which is empty if there's no goal.
  solution: List<Arrow> = [],
  title: Text = "Untitled",
  brief: Text = "",
}

pub Draft is Json

pub fn Draft.change_layout(edit self, change: Edit) {
  claim if fails { identical(self, old self) }
  claim @title == old @title and @brief == old @brief

  // A goal never outlives the layout that it was set in.
  claim if @start == old @start {
    self == old self
  } else {
    @moves.is_empty() and @solution.is_empty()
  }

  changed = @start.after(change)
  if changed == @start { return }
  @start = changed
  @moves = []
  @solution = []
}
