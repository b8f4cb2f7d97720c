// The curves along which arrows are drawn.
import vectors { Vec2, vec2 }
import ../rules/floor { Floor, height, width }
import ../rules/footprint
import ../rules/reach { Arrow, Node, is_handle }

pub type Point = Vec2<F64>

const head_length = 15.0

// These are fractions of an arrow's length. Lanes crowd together before they spread any wider, or
// they'd run into the arrows that go to the next box along.
const lane_gap = 0.32
const all_lanes = 0.8

// The space between a lane and the floor's edge, which a chalked arrow needs for its mark.
const wall_gap = 8.0

// The least space between the middles of a box's tails, which keeps even their outlines apart.
const tail_gap = 23.0

// The space that a tail leaves between its edge and an arrow's point, where it can.
const point_gap = 6.0

// The degrees by which a tail can slide round its box, least first. 45° spans over `tail_gap`.
const slides: List<Int> = List.filled_by(31, at => 3 * at - 45).sorted_by(degrees => degrees.abs())

// A slide costs the square of its degrees, so a tail goes up to 30 to get off an arrow's point.
const cost_of_covering = 1000

// A tail that hung over the floor's edge would be cut off, which is worse than anything else.
const cost_of_overhang = 100_000

pub fn tail_radius(arrow: Arrow) -> F64 {
  if arrow.field == :next { 6.0 } else { 10.0 }
}

pub fn center(floor: Floor, node: Node) -> Point {
  spot = floor.spot(node)
  vec2(F64(spot.x), F64(spot.y))
}

// A quadratic curve, which is pulled toward `bend`.
pub data Route { tail: Point, bend: Point, tip: Point }

// The route of one of a picture's arrows. Chalked ones take up lanes, but have no tail on a box.
pub fn route(floor: Floor, arrow: Arrow, arrows: [Arrow], chalked: [Arrow] = []) -> Route {
  drawn = arrows + chalked
  line = along_lane(floor, arrow, drawn)
  own = arrows.filter(other => other.owner == arrow.owner).sorted_by(other => Int(other.field))
  at = own.find(arrow) else return line
  Route { ..line, tail: choose_seats(own.map(other => seats(floor, other, drawn)))[at].spot }
}

// Arrows that join the same two nodes bow apart, each in a lane of its own.
fn along_lane(floor: Floor, arrow: Arrow, drawn: [Arrow]) -> Route {
  sharing = drawn.filter(other => ends(other) == ends(arrow))
  lane = sharing.count(other => (other.owner, Int(other.field)) < (arrow.owner, Int(arrow.field)))
  (one, other) = (center(floor, ends(arrow).0), center(floor, ends(arrow).1))
  gap = (other - one).length() * min(lane_gap, all_lanes / F64(sharing.size))
  offset = (F64(sharing.size - 1) / 2.0 - F64(lane)) * gap
  aside = (other - one).normalize_or_zero().perpendicular()

  // Beside a wall, the lanes all move over until the outermost one is on the floor.
  outermost = aside * (F64(sharing.size - 1) / 2.0 * gap + wall_gap)
  bend = on_floor(one.mix(other, 0.5), margin: outermost) + aside * offset
  Route {
    tail: rim(floor, arrow.owner, toward: bend),
    bend,
    tip: rim(floor, arrow.target, toward: bend, margin: 4.0),
  }
}

// The nearest point that's at least the margin from the floor's edges.
fn on_floor(point: Point, margin: Point) -> Point {
  (across, down) = (margin.x.abs(), margin.y.abs())
  vec2(point.x.clamp(across, F64(width) - across), point.y.clamp(down, F64(height) - down))
}

// A place on its owner's edge where a tail could sit.
data Seat { spot: Point, cost: Int }

// The seats for an arrow's tail, cheapest first.
fn seats(floor: Floor, arrow: Arrow, drawn: [Arrow]) -> List<Seat> {
  wanted = along_lane(floor, arrow, drawn).tail
  points = drawn
    .filter(other => other.target == arrow.owner)
    .map(other => along_lane(floor, other, drawn).tip)
  found = slides.map(degrees => {
    spot = slide(floor, arrow.owner, wanted, degrees)
    covered = points.count(point => (point - spot).length() < tail_radius(arrow) + point_gap)
    overhangs = on_floor(spot, margin: vec2(1.0, 1.0) * tail_radius(arrow)) != spot
    Seat {
      spot,
      cost: degrees * degrees + covered * cost_of_covering + Int(overhangs) * cost_of_overhang,
    }
  })

  found.sorted_by(seat => seat.cost)
}

// The cheapest seats for a node's tails that keep them apart. There always are some, since two
// tails can slide away from each other.
fn choose_seats(choices: [List<Seat>]) -> List<Seat> {
  seatings: List<List<Seat>> = match choices {
    [only] => only.map(seat => [seat])
    [first, second] => first.filter_map(seat => [
      seat,
      try second.first_where(other => are_apart(seat.spot, other.spot)),
    ])
    else => panic("a box has at most two arrows")
  }

  seatings.min_by(seating => seating.sum(seat => seat.cost)) else panic("tails can slide apart")
}

fn are_apart(tail: Point, other: Point) -> Bool { (tail - other).length() >= tail_gap }

fn slide(floor: Floor, node: Node, from: Point, degrees: Int) -> Point {
  middle = center(floor, node)
  rim(floor, node, toward: middle + (from - middle).rotate(direction(degrees)))
}

fn direction(degrees: Int) -> Point {
  angle = F64(degrees).to_radians()
  vec2(angle.cos(), angle.sin())
}

// A straight route for an arrow that's being dragged, whose tail gives way to the others.
pub fn loose_route(floor: Floor, owner: Node, tip: Point, others: [Point]) -> Route {
  spots = slides.map(degrees => slide(floor, owner, rim(floor, owner, toward: tip), degrees))
  tail = spots.first_where(spot => others.all(other => are_apart(spot, other)))
    else panic("tails can slide apart")
  Route { tail, bend: tail.mix(tip, 0.5), tip }
}

// The same pair, whichever way the arrow points.
fn ends(arrow: Arrow) -> (Node, Node) {
  (min(arrow.owner, arrow.target), max(arrow.owner, arrow.target))
}

// Where a line from a node's middle crosses its edge. A box's rounded square is close to the curve
// x⁴ + y⁴ = r⁴.
fn rim(floor: Floor, node: Node, toward: Point, margin: F64 = 0.0) -> Point {
  way = (toward - center(floor, node)).normalize() else vec2(1.0, 0.0)
  half = F64(footprint.of(node).half)
  radius = if is_handle(node) { half } else { half / (way.x.powi(4) + way.y.powi(4)).pow(0.25) }
  center(floor, node) + way * (radius + margin)
}

// An SVG path for the shaft, which stops inside the head so that the point stays sharp.
pub fn Route.shaft(self) -> Text {
  "M {pair(@tail)} Q {pair(@bend)} {pair(@tip - @heading() * (head_length - 3.0))}"
}

pub fn Route.head(self) -> Text {
  base = @tip - @heading() * head_length
  wing = @heading().perpendicular() * (head_length / 2.0)
  "M {pair(base + wing)} L {pair(@tip)} L {pair(base - wing)} Z"
}

pub fn Route.middle(self) -> Point { @tail.mix(@tip, 0.5).mix(@bend, 0.5) }

fn Route.heading(self) -> Point { (@tip - @bend).normalize_or_zero() }

// An SVG path just inside a box's edge, so that it leaves out the middle of each tail.
pub fn face(floor: Floor, box: Node) -> Text {
  corners = List.filled_by(
    24,
    at => rim(floor, box, toward: center(floor, box) + direction(at * 15), margin: -2.0),
  )
  "M {corners.map(pair).join(" L ")} Z"
}

// An SVG path round a whole piece, with the side that shows below it.
pub fn piece_outline(floor: Floor, node: Node) -> Text {
  size = footprint.of(node)
  (half, corner) = (F64(size.half), F64(size.corner))
  (across, down) = (F64(size.width()) - 2.0 * corner, F64(size.height()) - 2.0 * corner)
  arc = "a {corner} {corner} 0 0 1"
  "M {pair(center(floor, node) + vec2(corner - half, -half))} "
    + "h {across} {arc} {corner} {corner} v {down} {arc} {-corner} {corner} "
    + "h {-across} {arc} {-corner} {-corner} v {-down} {arc} {corner} {-corner} Z"
}

// An SVG path round a tail, which takes in its stroke.
pub fn tail_outline(arrow: Arrow, middle: Point) -> Text {
  radius = tail_radius(arrow) + 1.0
  (left, right) = (pair(middle - vec2(radius, 0.0)), pair(middle + vec2(radius, 0.0)))
  "M {left} A {radius} {radius} 0 0 0 {right} A {radius} {radius} 0 0 0 {left} Z"
}

fn pair(point: Point) -> Text { "{point.x.to_fixed(1)} {point.y.to_fixed(1)}" }
