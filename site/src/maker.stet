// A maker's game, which has no goal to reach. It's the draft's own, so there's no copy of it here.
import router
import ./address
import ./hand
import ./order { Order }
import ./workshop

// Another tab may change the draft, and even leave it unready to be played.
task follow_draft {
  run while address.scene is :setting_goal
  restart on workshop.rehearsal

  hand.put_down()
  if workshop.rehearsal is none { router.replace("?level=draft") }
}

pub fn obey(order: Order) {
  var game = copy workshop.rehearsal else return
  match order {
    :move(move) => if not game.play(move) { return hand.tell(:too_far(move)) }
    :undo | :start_over if game.turns.is_empty() => return
    :undo => game.undo()
    :start_over => return start_over()
    :hint => return
  }

  workshop.save(game)
}

action start_over() {
  skip if running

  _ = await workshop.grant(:start_over) catch _ { panic("starting over is never refused") }
}

pub action declare_goal() {
  skip if running

  hand.put_down()
  is_done = await workshop.grant(:declare_goal) catch reason {
    hand.tell(:goal_refused(reason))
    return
  }

  if is_done { hand.tell(:goal_set) }
}
