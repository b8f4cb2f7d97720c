// The game in progress, and what the player can do to it.
import router
import ./levels/course
import ./levels/level { Level }
import ./making/link
import ./progress
import ./rules/attempt { Attempt }
import ./rules/moves
import ./rules/reach { Arrow, Node, is_handle }
import ./rules/solver
import ./words { Notice }
import ./workshop

// What an address leads to.
pub type Scene = playing(Level) | laying_out | setting_goal | broken_link

live addressed: Scene? = match router.query("level") else "" {
  "made" => link.open(router.fragment()).map(made => Scene.playing(made)) else :broken_link
  "draft" => if router.query("step") == "goal" { :setting_goal } else { :laying_out }
  id => course.find(id).map(found => Scene.playing(found))
}

pub var scene: Scene = @addressed else :playing(progress.first_unwon())
pub live current: Level? = if @scene is :playing(played) { played } else { none }
pub var game = resume()

// The arrow that the player has picked up. It still points where it did, until it's put on a box.
pub var held: Arrow? = none
pub var notice: Notice? = none

// Whether the hinted arrow's owner has been clicked since the hint was last asked for.
var has_clicked_owner = false

// A maker's game has no goal yet, so it's never won, and has nothing to lose.
pub live has_goal = @current is not none
pub live is_won = @has_goal and @game.is_won()
pub live has_losses = @has_goal and not @game.losses().is_empty()
pub live targets = @held.map(arrow => @game.game.targets(arrow)) else []

pub live hinted_box: Node? = if @notice is some(:hint(:try_move(move, _))) {
  move.target
} else {
  none
}

// A hint's arrow is already in hand, but the janitor teaches players to click where it starts.
live awaits_first_click = @hinted_box is not none and not @has_clicked_owner

// Each level has an address, so that it can be linked to, and Back returns to it.
task follow_address {
  restart on @addressed

  @scene = @addressed else :playing(progress.first_unwon())
  put_down()
  @game = resume()
  if @addressed is none and @current is some(played) { router.replace("?level={played.id}") }
}

// Another tab may change the draft, and even leave it unready to be played.
task follow_draft {
  run while @scene is :setting_goal
  restart on workshop.rehearsal

  put_down()
  @game = resume()
  if workshop.rehearsal is none { router.replace("?level=draft") }
}

// A scene with nothing to play gets a game that's never shown or saved.
fn resume() -> Attempt {
  if @current is some(played) { return progress.resume(played) }
  if @scene is :setting_goal and workshop.rehearsal is some(rehearsal) { return rehearsal }
  Attempt(course.levels[0].puzzle)
}

fn save() {
  if @current is some(played) { progress.save(played, @game) }
  if @scene is :setting_goal { workshop.save(@game) }
}

pub fn pick_up(arrow: Arrow) {
  if @is_won or not @game.game.memory.arrows.has(arrow) { return }
  @held = arrow
  @notice = none
}

pub fn put_down() {
  @held = none
  @notice = none
}

// A click on a node picks up its arrow, or else points the held arrow at it.
pub fn touch(node: Node) {
  if @is_won { return }
  if @held is some(arrow) and node != arrow.owner and not is_handle(node) {
    point_at(node)
    return
  }

  if @awaits_first_click and @held?.owner == node {
    @has_clicked_owner = true
    return
  }

  // A second click on the owner changes to its other arrow, if it has two.
  own = @game.game.memory.arrows_from(node)
  if own.first_where(arrow => arrow != @held) is some(arrow) {
    pick_up(arrow)
  } else {
    put_down()
    if own.is_empty() { @notice = :no_arrow(node) }
  }
}

// A click on a tail takes its arrow. A hinted arrow starts there, so that can be the first click.
pub fn touch_tail(arrow: Arrow) {
  if @awaits_first_click and @held == arrow { @has_clicked_owner = true } else { pick_up(arrow) }
}

pub fn point_at(target: Node) {
  arrow = @held else return
  move = Arrow { ..arrow, target }
  put_down()
  if move == arrow { return }
  if @game.play(move) { save() } else { @notice = :too_far(move) }
}

// A hint puts the right arrow in the player's hand, and leaves the move to them.
pub fn ask_for_hint() {
  @has_clicked_owner = false

  // The search can take most of a second, so it isn't repeated. A hint that's showing is still
  // right, since any change to the floor or the hand clears it.
  if @notice is some(:hint(_)) { return }
  hint = @current?.hint(@game) else return
  @held = match hint {
    :try_move(move, _) => @game.game.memory.arrows.first_where(arrow => arrow.shares_tail(move))
    :go_back(_) => none
  }

  @notice = :hint(hint)
}

pub fn undo() {
  put_down()
  if @game.game.turns.is_empty() { return }
  @game.undo()
  save()
}

pub action start_over() {
  skip if running

  put_down()
  if @game.game.turns.is_empty() { return }

  // A maker's game follows their draft.
  if @scene is :setting_goal {
    _ = await workshop.grant(:start_over) catch _ { panic("starting over is never refused") }
    return
  }

  @game = Attempt(@game.puzzle)
  save()
}

pub action declare_goal() {
  skip if running

  put_down()
  is_done = await workshop.grant(:declare_goal) catch reason {
    @notice = :goal_refused(reason)
    return
  }

  if is_done { @notice = :goal_set }
}
