// The arrow in hand, and the janitor's answer to the latest thing that was tried.
import ./address
import ./rules/reach { Arrow, Node }
import ./words { Notice }

// It still points where it did, until it's put on a box.
pub var arrow: Arrow? = none
pub var notice: Notice? = none

// Whether the hinted arrow's owner has been clicked since the hint was last asked for.
var has_clicked_owner = false

pub live hinted_box: Node? = if @notice is some(:hint(:try_move(move, _), _)) {
  move.target
} else {
  none
}

task follow_scene {
  restart on address.scene

  put_down()
}

pub fn pick_up(arrow: Arrow) {
  @arrow = arrow
  @notice = none
}

pub fn put_down() {
  @arrow = none
  @notice = none
}

pub fn tell(notice: Notice) { @notice = notice }

// A hint's arrow is already in hand, but the janitor teaches players to click where it starts. So
// their first click there changes nothing, and this is true for just that one.
pub fn spend_first_click() -> Bool {
  @hinted_box is not none and not replace(edit @has_clicked_owner, true)
}

pub fn renew_first_click() { @has_clicked_owner = false }
