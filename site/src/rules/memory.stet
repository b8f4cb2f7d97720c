// The boxes and arrows that are on the floor, and the janitor's sweep.
import ./reach { Arrow, Node, is_handle, is_reachable }

pub type Memory { pub readonly boxes: List<Node>, pub readonly arrows: List<Arrow> }
  // There's never any garbage: a handle reaches every box, and the start of every arrow.
  claim every box in @boxes { is_reachable(@arrows, box) }
  claim every arrow in @arrows { is_reachable(@arrows, arrow.owner) }
  // No arrow is ever left pointing at a box that was swept.
  claim every arrow in @arrows { @boxes.has(arrow.target) }

// Each field has one arrow, and so does each handle. Every arrow points at a box other than its
// own. The janitor copes without this, but every position in a game has it.
pub spec fn is_well_formed(arrows: [Arrow]) -> Bool {
  arrows.all_distinct(arrow => (arrow.owner, arrow.field))
    and (any arrow in arrows { arrow.owner == 'p' })
    and (any arrow in arrows { arrow.owner == 'q' })
    and (every arrow in arrows {
      if is_handle(arrow.owner) { arrow.field == :next }
    })
    and (every arrow in arrows { arrow.target != arrow.owner and not is_handle(arrow.target) })
}

// What's left of some boxes and arrows once the janitor has been.
pub fn sweep(boxes: [Node], arrows: [Arrow]) -> Memory {
  proved require every arrow in arrows { boxes.has(arrow.target) }
  claim every box: Node {
    result.boxes.has(box) == (boxes.has(box) and is_reachable(arrows, box))
  }

  claim every arrow: Arrow {
    result.arrows.has(arrow) == (arrows.has(arrow) and is_reachable(arrows, arrow.owner))
  }

  claim result.arrows == arrows.filter(arrow => is_reachable(arrows, arrow.owner))
  claim result.boxes == boxes.filter(box => is_reachable(arrows, box))
  claim if is_well_formed(arrows) { is_well_formed(result.arrows) }
  claim if boxes.all_distinct(box => box) { result.boxes.all_distinct(box => box) }

  marks = reach.held(arrows)
  kept = arrows.filter(arrow => marks.has(arrow.owner))
  proof reach.sweeping_keeps_chains(arrows, kept)
  Memory { boxes: boxes.filter(box => marks.has(box)), arrows: kept }
}

// The memory that has these arrows and the boxes that they point at, less any garbage.
pub fn Memory.new(arrows: [Arrow]) -> Memory {
  claim result.arrows == arrows.filter(arrow => is_reachable(arrows, arrow.owner))
  claim if is_well_formed(arrows) { result.is_well_formed() }

  var boxes = List<Node>()
  for arrow in arrows {
    if not boxes.has(arrow.target) { boxes.push(arrow.target) }
  }

  sweep(boxes, arrows)
}

// Its arrows are well formed, no box is listed twice, and no handle counts as a box.
pub spec fn Memory.is_well_formed(self) -> Bool {
  is_well_formed(@arrows)
    and @boxes.all_distinct(box => box)
    and every box in @boxes { not is_handle(box) }
}

// Whether a node is a handle, or a box that's still on the floor.
pub spec fn Memory.holds(self, node: Node) -> Bool { is_handle(node) or @boxes.has(node) }

pub fn Memory.arrows_from(self, node: Node) -> List<Arrow> {
  @arrows.filter(arrow => arrow.owner == node)
}

// Whether both have the same boxes and the same arrows, in any order.
pub fn Memory.matches(self, other: Memory) -> Bool { @is_within(other) and other.is_within(self) }

fn Memory.is_within(self, other: Memory) -> Bool {
  @boxes.all(box => other.boxes.has(box)) and @arrows.all(arrow => other.arrows.has(arrow))
}
