// A level that's being made.
import json { Json }
import ./layout { Edit, Layout, Place }

pub const bare =
  Layout([Place { node: 'p', x: 100, y: 150 }, Place { node: 'q', x: 100, y: 350 }], [])

pub data Draft { start: Layout }
pub Draft is Json

pub fn Draft.change_layout(edit self, change: Edit) {
  claim if fails { identical(self, old self) }

  @start = @start.after(change)
}
