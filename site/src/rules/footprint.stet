// How much of the floor a piece covers. Its drawing, the hole that's cut for it in the arrows and
// the rule that it stands wholly on the floor all go by this.
import ./reach { Node, is_handle }

// A piece's top is a square with rounded corners, which reaches `half` each way from its middle.
pub data Footprint { half: Int, corner: Int }

pub const of_box = Footprint { half: 31, corner: 10 }

// Its corners meet, so it's a circle.
pub const of_handle = Footprint { half: 27, corner: 27 }

// A piece's side shows this far below its top.
pub const side_depth = 4

pub fn of(node: Node) -> Footprint {
  if is_handle(node) { of_handle } else { of_box }
}

pub fn Footprint.width(self) -> Int { 2 * @half }
pub fn Footprint.height(self) -> Int { 2 * @half + side_depth }
