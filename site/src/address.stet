// What the page's address leads to.
import router
import ./levels/course
import ./levels/level { Level }
import ./making/link
import ./progress

pub type Scene = playing(Level) | laying_out | setting_goal | broken_link

live addressed: Scene? = match router.query("level") else "" {
  "made" => link.open(router.fragment()).map(made => Scene.playing(made)) else :broken_link
  "draft" => if router.query("step") == "goal" { :setting_goal } else { :laying_out }
  id => course.find(id).map(found => Scene.playing(found))
}

pub var scene: Scene = @addressed else :playing(progress.first_unwon())
pub live open_level: Level? = if @scene is :playing(played) { played } else { none }

// Each level has an address, so that it can be linked to, and Back returns to it.
task follow_address {
  restart on @addressed

  @scene = @addressed else :playing(progress.first_unwon())
  if @addressed is none and @open_level is some(played) { router.replace("?level={played.id}") }
}
