// Placing pieces straight on the floor, by a pointer or the arrow keys.
import vectors { vec2 }
import ../../drawing/routes { Point }
import ../../editing
import ../../making/layout { Place }
import ../../rules/reach { Node }
import ../gesture { Gesture, floor_point }

// A pointer puts pieces on a grid of this size, so that they line up. It's also a key's step.
const grid = 10

var pointer = Gesture.idle

// The piece that was pressed, as it stood then, and where it would land once it's being dragged.
var carried: Place? = none
pub var landing: Place? = none

// A press on bare floor has no piece to carry, but it's followed too, to tell a drag from a click.
pub fn press(event: PointerEvent, place: Place?) {
  @pointer.press(event)
  @carried = place
  @landing = none
}

pub fn follow(event: PointerEvent) {
  drag = @pointer.follow(event) else return
  @landing = @carried.map(from => on_grid(from.node, vec2(F64(from.x), F64(from.y)) + drag.shift))
}

pub fn release(event: PointerEvent) {
  if not @pointer.release(event) { return }
  if @landing is some(place) { editing.apply(:move(place)) }
  put_back()
}

// The gesture goes on without its piece, since the pointer may still be down, and yet make a drag.
pub fn put_back() {
  @carried = none
  @landing = none
}

pub fn click_piece(node: Node) {
  if @pointer.accept_click() { editing.touch(node) }
}

// A click on bare floor lets go of the chosen piece, or else adds a box there.
pub fn click_floor(event: PointerEvent) {
  if not @pointer.accept_click() { return }
  if editing.chosen is not none { return editing.choose(none) }
  editing.apply(:add(on_grid(editing.next_name, floor_point(event))))
}

table direction(key: Str) -> (Int, Int)? {
  "ArrowLeft"  => (-1, 0)
  "ArrowRight" => (1, 0)
  "ArrowUp"    => (0, -1)
  "ArrowDown"  => (0, 1)
  else         => none
}

// With Alt or Command, an arrow key is the browser's Back or Forward.
pub fn nudge(event: KeyEvent, place: Place) {
  if event.alt or event.meta { return }
  (across, down) = direction(event.key) else return
  event.prevent_default()
  editing.apply(:move(Place { ..place, x: place.x + across * grid, y: place.y + down * grid }))
}

fn on_grid(node: Node, point: Point) -> Place { Place { node, x: snap(point.x), y: snap(point.y) } }

fn snap(length: F64) -> Int {
  ((length / F64(grid)).round().to_int() else panic("a pointer is somewhere")) * grid
}
