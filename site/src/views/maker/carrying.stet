// Placing pieces straight on the floor, by a pointer or the arrow keys.
import vectors { vec2 }
import ../../drawing/routes { Point }
import ../../editing
import ../../making/layout { Place }
import ../../rules/floor { width }
import ../../rules/reach { Node }
import ../dragging { on_screen, slack }

// A pointer puts pieces on a grid of this size, so that they line up. It's also a key's step.
const grid = 10

// A press on bare floor has no piece to carry, but it's followed too, to tell a drag from a click.
data Grip { pointer: Int, pressed_at: Point, from: Place?, to: Place? = none }

var grip: Grip? = none

// The browser sends a click at the end of a drag too, which isn't to count.
var has_dragged = false

// Where the piece that's being dragged would land.
pub live landing: Place? = @grip?.to

pub fn press(event: PointerEvent, place: Place?) {
  @has_dragged = false
  @grip = if event.button == 0 {
    Grip { pointer: event.id, pressed_at: on_screen(event), from: place }
  } else {
    none
  }
}

// The event has to be the plan's own, since its width gives the scale.
pub fn follow(event: PointerEvent) {
  held = @grip else return
  moved = on_screen(event) - held.pressed_at
  if held.pointer != event.id or (not @has_dragged and moved.length() < slack) { return }
  @has_dragged = true
  from = held.from else return
  point = vec2(F64(from.x), F64(from.y)) + moved * (F64(width) / event.width)
  @grip = Grip { ..held, to: on_grid(from.node, point) }
}

pub fn release(event: PointerEvent) {
  if @grip?.pointer != event.id { return }
  if @landing is some(place) { editing.apply(:move(place)) }
  @grip = none
}

// Lets go of the piece. The pointer may still be down, and may yet make a drag.
pub fn cancel() {
  @grip = @grip.map(held => Grip { ..held, from: none, to: none })
}

fn accept_click() -> Bool { not replace(edit @has_dragged, false) }

pub fn click_piece(node: Node) {
  if accept_click() { editing.touch(node) }
}

// A click on bare floor lets go of the chosen piece, or else adds a box there.
pub fn click_floor(event: PointerEvent) {
  if not accept_click() { return }
  if editing.chosen is not none { return editing.choose(none) }
  editing.apply(
    :add(on_grid(editing.next_name, vec2(event.x, event.y) * (F64(width) / event.width)))
  )
}

table direction(key: Str) -> (Int, Int)? {
  "ArrowLeft"  => (-1, 0)
  "ArrowRight" => (1, 0)
  "ArrowUp"    => (0, -1)
  "ArrowDown"  => (0, 1)
  else         => none
}

// With Alt or Command, an arrow key is the browser's Back or Forward.
pub fn nudge(event: KeyEvent, place: Place) {
  if event.alt or event.meta { return }
  (across, down) = direction(event.key) else return
  event.prevent_default()
  editing.apply(:move(Place { ..place, x: place.x + across * grid, y: place.y + down * grid }))
}

fn on_grid(node: Node, point: Point) -> Place { Place { node, x: snap(point.x), y: snap(point.y) } }

fn snap(length: F64) -> Int {
  ((length / F64(grid)).round().to_int() else panic("a pointer is somewhere")) * grid
}
