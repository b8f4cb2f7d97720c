// Dragging an arrow, with a mouse or a finger.
import vectors { vec2 }
import ../drawing/routes { Point, center }
import ../hand
import ../play
import ../rules/floor { width }
import ../rules/game { Game }
import ../rules/reach { Arrow, Node }
import ./goal

// A press that wanders by fewer of the screen's pixels than this is still a click.
pub const slack = 10.0

// An arrow that's let go this close to a box's middle lands on it.
const catch_radius = 58.0

// A press this close to where an arrow starts is on its tail.
const tail_radius = 12.0

data Press { pointer: Int, on_screen: Point, arrows: List<Arrow> }
data Drag { pointer: Int, arrow: Arrow, tip: Point }
type Gesture = idle | pressed(Press) | dragging(Drag) | dropped

var gesture = Gesture.idle

// Where the dragged arrow ends. Escape or Undo takes it out of the hand while the button is down.
pub live tip: Point? = match @gesture {
  :dragging(drag) if hand.arrow == drag.arrow => drag.tip
  else => none
}

pub live box_under_tip: Node? = box_at(@tip)

fn box_at(point: Point?) -> Node? {
  (at, game) = (try point, try play.game)
  game.memory.boxes.first_where(box => (center(game.floor, box) - at).length() < catch_radius)
}

// Begins a press on something that has these arrows. A second finger calls off the first one's
// drag.
pub fn press(event: PointerEvent, arrows: List<Arrow>) {
  cancel()
  if event.button == 0 {
    @gesture = :pressed(Press { pointer: event.id, on_screen: on_screen(event), arrows })
  }
}

// The event has to be the board's own, since its position is measured from the board's corner.
pub fn follow(event: PointerEvent) {
  if @gesture is :idle | :dropped { return }
  scale = F64(width) / event.width
  point = vec2(event.x, event.y) * scale
  match @gesture {
    :pressed(start) if start.pointer == event.id => {
      moved = on_screen(event) - start.on_screen
      if moved.length() < slack { return }
      arrow = grabbed(start.arrows, point - moved * scale) else {
        // There's nothing to drag, but it's no longer a click either.
        @gesture = :dropped
        return
      }

      play.pick_up(arrow)
      @gesture = :dragging(Drag { pointer: event.id, arrow, tip: point })
    }
    :dragging(drag) if drag.pointer == event.id => @gesture = :dragging(Drag { ..drag, tip: point })
    else => return
  }
}

pub fn release(event: PointerEvent) {
  match @gesture {
    :pressed(start) if start.pointer == event.id => @gesture = :idle
    :dragging(drag) if drag.pointer == event.id => {
      match @box_under_tip {
        // A drag that ends on its own box was probably meant as a click, so the arrow stays in
        // hand.
        some(box) => if box != drag.arrow.owner { play.point_at(box) }
        none => hand.put_down()
      }

      @gesture = :dropped
    }
    else => return
  }
}

pub fn cancel() {
  if @tip is not none { hand.put_down() }
  @gesture = :idle
}

// The browser sends a click at the end of a drag too, and this is false for that one.
pub fn accept_click() -> Bool { replace(edit @gesture, :idle) is not :dropped }

pub fn on_screen(event: PointerEvent) -> Point { vec2(event.client_x, event.client_y) }

// The arrow that a press means: the one whose tail it's on, or else the one in hand, or else the
// one on that side of the box.
fn grabbed(arrows: [Arrow], point: Point) -> Arrow? {
  game = try play.game
  nearest = try arrows.min_by(arrow => distance_to_tail(game, arrow, point))
  if distance_to_tail(game, nearest, point) <= tail_radius { return nearest }
  arrows.first_where(arrow => arrow == hand.arrow) else nearest
}

fn distance_to_tail(game: Game, arrow: Arrow, point: Point) -> F64 {
  (goal.route_on_floor(game, arrow).tail - point).length()
}
