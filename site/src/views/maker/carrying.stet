// Placing pieces straight on the floor, by a pointer or the arrow keys.
import vectors { vec2 }
import ../../drawing/routes { Point }
import ../../editing
import ../../making/layout { Place }
import ../../rules/floor { width }
import ../../rules/reach { Node }
import ../dragging { on_screen, slack }

// A pointer puts pieces on a grid of this size, so that they line up. It's also a key's step.
const grid = 10

data Grip { pointer: Int, pressed_at: Point, from: Place, to: Place? = none }

var grip: Grip? = none

// The browser sends a click at the end of a drag too, which isn't to count.
var has_dragged = false

// Where the piece that's being dragged would land.
pub live landing: Place? = @grip?.to

pub fn press(event: PointerEvent, place: Place) {
  @has_dragged = false
  @grip = if event.button == 0 {
    Grip { pointer: event.id, pressed_at: on_screen(event), from: place }
  } else {
    none
  }
}

// The event has to be the plan's own, since its width gives the scale.
pub fn follow(event: PointerEvent) {
  held = @grip else return
  moved = on_screen(event) - held.pressed_at
  if held.pointer != event.id or (held.to is none and moved.length() < slack) { return }
  point = vec2(F64(held.from.x), F64(held.from.y)) + moved * (F64(width) / event.width)
  @grip = Grip { ..held, to: on_grid(held.from.node, point) }
  @has_dragged = true
}

pub fn release(event: PointerEvent) {
  if @grip?.pointer != event.id { return }
  if @landing is some(place) { editing.apply(:move(place)) }
  cancel()
}

pub fn cancel() { @grip = none }

pub fn click_piece(node: Node) {
  if not replace(edit @has_dragged, false) { editing.touch(node) }
}

// A click on bare floor lets go of the chosen piece, or else adds a box there.
pub fn click_floor(event: PointerEvent) {
  if editing.chosen is not none { return editing.choose(none) }
  editing.apply(
    :add(on_grid(editing.next_name, vec2(event.x, event.y) * (F64(width) / event.width)))
  )
}

table direction(key: Str) -> (Int, Int)? {
  "ArrowLeft"  => (-1, 0)
  "ArrowRight" => (1, 0)
  "ArrowUp"    => (0, -1)
  "ArrowDown"  => (0, 1)
  else         => none
}

// With Alt or Command, an arrow key is the browser's Back or Forward.
pub fn nudge(event: KeyEvent, place: Place) {
  if event.alt or event.meta { return }
  (across, down) = direction(event.key) else return
  event.prevent_default()
  editing.apply(:move(Place { ..place, x: place.x + across * grid, y: place.y + down * grid }))
}

fn on_grid(node: Node, point: Point) -> Place { Place { node, x: snap(point.x), y: snap(point.y) } }

fn snap(length: F64) -> Int {
  ((length / F64(grid)).round().to_int() else panic("a pointer is somewhere")) * grid
}
