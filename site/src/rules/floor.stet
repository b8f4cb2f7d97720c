// Where the handles and boxes stand, which decides what counts as nearby.
import ./reach { Node }

pub const width = 760
pub const height = 500

// How far an arrow stretches, from the middle of its owner to the middle of its target.
pub const stretch = 240

pub data Spot { x: Int, y: Int } where 0 <= x <= width and 0 <= y <= height

pub type Floor { pub readonly spots: Map<Node, Spot> }

pub fn Floor.new(places: [(Node, Int, Int)]) -> Floor {
  Floor { spots: Map.of(places, ((node, x, y)) => (node, Spot { x, y })) }
}

pub fn Floor.spot(self, node: Node) -> Spot {
  @spots.get(node) else panic("a level places each of its nodes")
}

// What "nearby" means to a claim. It has its own 240, so that a slip in `stretch` is noticed.
pub spec fn Floor.are_neighbors(self, one: Node, other: Node) -> Bool {
  @spots.get(one) is some(a)
    and @spots.get(other) is some(b)
    and (a.x - b.x) * (a.x - b.x) + (a.y - b.y) * (a.y - b.y) <= 240 * 240
}

pub fn Floor.is_near(self, one: Node, other: Node) -> Bool {
  claim result == @are_neighbors(one, other)

  from = @spots.get(one) else return false
  to = @spots.get(other) else return false
  (across, down) = (to.x - from.x, to.y - from.y)
  across * across + down * down <= stretch * stretch
}

test "an arrow stretches exactly 240, in a straight line" {
  floor = Floor([('A', 0, 0), ('B', 144, 192), ('C', 145, 192)])
  expect floor.is_near('A', 'B') and floor.is_near('B', 'A')
  expect not floor.is_near('A', 'C') and not floor.is_near('A', 'Z')
}
