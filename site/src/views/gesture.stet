// Tells a click from a drag, on the game's floor and on the layout's.
import vectors { vec2 }
import ../drawing/routes { Point }
import ../rules/floor { width }

// A press that wanders by fewer of the screen's pixels than this is still a click.
const slack = 10.0

pub data Press { pointer: Int, on_screen: Point }

// The browser sends a click at the end of a drag too, so a drag stays `dropped` until that comes.
pub type Gesture = idle | pressed(Press) | dragging(Press) | dropped

// Where a drag has got to, and how far that is from where it began, in the floor's units.
pub data Drag { at: Point, shift: Point }

// A new press takes the place of any other, so a second finger calls off the first one's drag.
pub fn Gesture.press(edit self, event: PointerEvent) {
  self = if event.button == 0 {
    :pressed(Press { pointer: event.id, on_screen: on_screen(event) })
  } else {
    :idle
  }
}

// This is none unless the event's pointer is dragging. The event has to be the board's own.
pub fn Gesture.follow(edit self, event: PointerEvent) -> Drag? {
  press = copy try @press_of(event)
  moved = on_screen(event) - press.on_screen
  if self is :pressed(_) and moved.length() < slack { return none }
  self = :dragging(press)
  Drag { at: floor_point(event), shift: in_floor_units(moved, event) }
}

// Returns true if this ends a drag.
pub fn Gesture.release(edit self, event: PointerEvent) -> Bool {
  if @press_of(event) is none { return false }
  self = if self is :dragging(_) { :dropped } else { :idle }
  self is :dropped
}

// Returns false for a click that's only part of a drag.
pub fn Gesture.accept_click(edit self) -> Bool {
  is_click = self is :idle | :pressed(_)
  if self is :dropped { self = :idle }
  is_click
}

fn Gesture.press_of(self, event: PointerEvent) -> Press? {
  match self {
    :pressed(press) | :dragging(press) if press.pointer == event.id => press
    else => none
  }
}

// The event's element has to begin at the floor's corner, and be as wide as the floor.
pub fn floor_point(event: PointerEvent) -> Point { in_floor_units(vec2(event.x, event.y), event) }

fn in_floor_units(pixels: Point, event: PointerEvent) -> Point {
  pixels * (F64(width) / event.width)
}

fn on_screen(event: PointerEvent) -> Point { vec2(event.client_x, event.client_y) }

// A part of a board that a gesture can begin on. Having an on.pointermove, even an empty one, makes
// it capture the pointer, so that the board hears a drag that goes beyond its edge.
pub view Pressable(on.press: PointerEvent, children: view(), ...g) {
  <g on.pointerdown={on.press(event)} on.pointermove={} ...>children()</g>
}
