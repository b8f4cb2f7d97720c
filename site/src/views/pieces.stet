// The shapes that the board and the small pictures of it share. Nodes are drawn around the origin.
import ../drawing/routes { Point, Route, center, piece_outline, route, tail_radius }
import ../rules/floor { Floor, height, width }
import ../rules/footprint { side_depth }
import ../rules/memory { Memory }
import ../rules/reach { Arrow, Field, Node, handles, is_handle }

// The janitor and his dustpan stand in a hall below the floor.
pub const hall_height = 120

// Ids are shared by the whole page, so each picture has a number for its own. An id in a url() can
// only be made from numbers.
pub type Picture { pub readonly number: Int }

// The game's floor or the layout's, which are never shown together.
pub const floor_picture = Picture { number: 0 }

// There are too many numbers for two pictures ever to draw the same one.
fn new_picture() -> Picture { Picture { number: 1 + Random.below(1 << 52) } }

pub fn translate(point: Point) -> Text { "translate({point.x} {point.y})" }

pub view Shape(node: Node) {
  if is_handle(node) { <Handle handle={node}/> } else { <Carton box={node}/> }
}

view Carton(box: Node) {
  size = footprint.of_box
  (edge, across) = (-size.half, size.width())

  <rect
    class="carton-side"
    x={edge}
    y={edge + side_depth}
    width={across}
    height={across}
    rx={size.corner}
  />
  <rect class="carton" x={edge} y={edge} width={across} height={across - 2} rx={size.corner}/>
  <path class="tape" d="M -8 {edge} h 16 v 13 l -4 -3 l -4 3 l -4 -3 l -4 3 z"/>
  <text class="letter" y="16">"{box}"</text>
}

view Handle(handle: Node) {
  radius = footprint.of_handle.half

  <circle class="handle-side" cy={side_depth} r={radius}/>
  <circle class="handle" r={radius}/>
  <circle class="handle-face" r="20"/>
  <text class="letter variable" y="6">"{handle}"</text>
}

pub view Halo(node: Node) {
  <rect
    class="halo"
    x="-40"
    y="-39"
    width="80"
    height="82"
    rx={if is_handle(node) { 41 } else { 17 }}
  />
}

// Fields differ by this mark on the arrow's tail, as well as by color.
table tail_mark(field: Field) -> Str {
  :next  => ""
  :prev  => "P"
  :item  => "•"
  :left  => "L"
  :right => "R"
}

// The whole board, less some paths that don't overlap.
pub view AllBut(holes: List<Text>) {
  <path clip-rule="evenodd" d="M 0 0 H {width} V {height + hall_height} H 0 Z {holes.join(" ")}"/>
}

// Every picture with arrows has one of these. It cuts the pieces out of the arrows, which so pass
// behind them, and can't hide their letters or take their clicks. Only a tail lies on a piece.
pub view BetweenPieces(floor: Floor, nodes: List<Node>, picture: Picture) {
  <clipPath id="between-pieces-{picture.number}">
    <AllBut holes={nodes.map(node => piece_outline(floor, node))}/>
  </clipPath>
}

pub view ArrowShape(arrow: Arrow, line: Route, picture: Picture, is_chalk: Bool = false) {
  <g
    class="arrow field-{arrow.field.name}"
    class.from-handle={is_handle(arrow.owner)}
    class.chalk={is_chalk}
  >
    <g clip-path="url(#between-pieces-{picture.number})">
      <path class="shaft" d={line.shaft()}/>
      <path class="head" d={line.head()}/>
    </g>
    <g transform={translate(if is_chalk { line.middle() } else { line.tail })}>
      <circle class="tail" r={tail_radius(arrow)}/>
      <text class="tail-mark" y="4.5">{tail_mark(arrow.field)}</text>
    </g>
  </g>
}

// A still picture of some memory.
pub view Diagram(floor: Floor, memory: Memory, ...svg) {
  var picture = new_picture()
  nodes = handles + memory.boxes

  <svg class="diagram" viewBox="0 0 {width} {height}" ...>
    for node in nodes {
      <g transform={translate(center(floor, node))}><Shape node={node}/></g>
    }
    <BetweenPieces floor={floor} nodes={nodes} picture={@picture}/>
    for at, arrow in memory.arrows key at {
      <ArrowShape arrow={arrow} line={route(floor, arrow, memory.arrows)} picture={@picture}/>
    }
  </svg>
}
