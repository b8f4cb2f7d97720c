// Dragging an arrow, with a mouse or a finger.
import ../drawing/routes { Point, center }
import ../hand
import ../play
import ../rules/game { Game }
import ../rules/reach { Arrow, Node }
import ./gesture { Gesture }
import ./goal

// An arrow that's let go this close to a box's middle lands on it.
const catch_radius = 58.0

// A press this close to where an arrow starts is on its tail.
const grab_radius = 12.0

// A press could mean any of several arrows, until it becomes a drag and takes one of them.
type Grip = one_of(List<Arrow>) | taken(arrow: Arrow, tip: Point)

var pointer = Gesture.idle
var grip: Grip? = none

// Where the dragged arrow ends. Escape or Undo takes it out of the hand while the button is down.
pub live tip: Point? = match @grip {
  some(:taken(arrow, tip)) if hand.arrow == arrow => tip
  else => none
}

pub live box_under_tip: Node? = box_at(@tip)

fn box_at(point: Point?) -> Node? {
  (at, game) = (try point, try play.game)
  game.memory.boxes.first_where(box => (center(game.floor, box) - at).length() < catch_radius)
}

// Begins a press on something that has these arrows.
pub fn press(event: PointerEvent, arrows: List<Arrow>) {
  cancel()
  @pointer.press(event)
  @grip = :one_of(arrows)
}

pub fn follow(event: PointerEvent) {
  drag = @pointer.follow(event) else return
  match @grip {
    some(:taken(arrow, _)) => @grip = :taken(arrow, drag.at)
    some(:one_of(arrows)) if grabbed(arrows, drag.at - drag.shift) is some(arrow) => {
      play.pick_up(arrow)
      @grip = :taken(arrow, drag.at)
    }

    // There's nothing to drag, but it's no longer a click either.
    else => @pointer = :dropped
  }
}

pub fn release(event: PointerEvent) {
  if not @pointer.release(event) { return }
  match @box_under_tip {
    // A drag that ends on its own box was probably meant as a click, so the arrow stays in hand.
    some(box) => if box != hand.arrow?.owner { play.point_at(box) }
    none => hand.put_down()
  }

  @grip = none
}

pub fn cancel() {
  if @tip is not none { hand.put_down() }
  forget_press()
}

// If a press is still going on, the click is another pointer's, which takes over from it.
pub fn accept_click() -> Bool {
  if @pointer is not :dropped { forget_press() }
  @pointer.accept_click()
}

fn forget_press() {
  @pointer = :idle
  @grip = none
}

// The arrow that a press means: the one whose tail it's on, or else the one in hand, or else the
// one on that side of the box.
fn grabbed(arrows: [Arrow], point: Point) -> Arrow? {
  game = try play.game
  nearest = try arrows.min_by(arrow => distance_to_tail(game, arrow, point))
  if distance_to_tail(game, nearest, point) <= grab_radius { return nearest }
  arrows.first_where(arrow => arrow == hand.arrow) else nearest
}

fn distance_to_tail(game: Game, arrow: Arrow, point: Point) -> F64 {
  (goal.route_on_floor(game, arrow).tail - point).length()
}
