// The steps of making a level.
import icons { Icon }
import router
import ../../editing
import ../../maker
import ../../making/layout { most_boxes }
import ../../rules/game { Game }
import ../../words
import ../../workshop
import ../program { Program }
import ../room { Room }
import ../toolbar { WaysBack }
import ./sharing { Sharing }
import ./carrying
import ./panel { Panel }
import ./plan { Plan }

pub view LayingOut() {
  task start_empty_handed { editing.choose(none) }

  <main
    on.keydown.escape={
      editing.choose(none)
      carrying.put_back()
    }
  >
    <section class="brief">
      <p class="eyebrow">"Make a level, step 1 of 2"</p>
      <h2>"Lay out the start"</h2>
      <p>
        "Click the floor to add a box, and a box or a handle to draw its arrows. " "Move one by dragging, or with the arrow keys."
      </p>
      if workshop.has_work {
        <p class="warning">
          "Adding or removing a box, or drawing or removing an arrow, discards your moves and the goal."
        </p>
      }
    </section>
    <section class="play" aria-label="Memory">
      <div class="room">
        <Plan/>
        <p class="remark below" class.alarm={editing.refusal is not none} role="status">
          {words.layout_remark(workshop.start, editing.pending, editing.refusal)}
        </p>
      </div>
      <div class="toolbar">
        <Counts><b>"{workshop.start.boxes().size} of {most_boxes} boxes"</b></Counts>
        <button
          class="primary"
          disabled={not workshop.start.is_ready()}
          on.click={router.push("?level=draft&step=goal")}
        >
          "Set the goal"<Icon name={icons.arrow_right}/>
        </button>
      </div>
    </section>
    <aside><Panel/><Sharing/></aside>
  </main>
}

pub view SettingGoal(game: Game) {
  <main>
    <section class="brief">
      <p class="eyebrow">"Make a level, step 2 of 2"</p>
      <h2>"Play to the goal"</h2>
      <p>
        "Move arrows until the floor is as you want it, and declare that the goal. Your moves are the solution."
      </p>
      <p><a href="?level=draft">"Back to the layout"</a></p>
    </section>
    <section class="play" aria-label="Memory">
      <Room game={game} report={words.sweep_report(game)}/>
      <div class="toolbar">
        <Counts>
          <b>{workshop.way_to_floor.size.with_noun("move", "moves")}</b>" "
          <span class="muted">"if you declare now"</span>
        </Counts>
        <div class="buttons">
          <WaysBack has_moves={not game.turns.is_empty()}/>
          <button class="primary" on.click={maker.declare_goal()}>"Declare the goal"</button>
        </div>
      </div>
    </section>
    <aside><Sharing/><Program turns={game.turns}/></aside>
  </main>
}

// A step's own count, over the length of the solution that the link holds.
view Counts(children: view()) {
  <div class="counts">
    <p class="tally">children()</p>
    <p class="declared muted">
      if workshop.declared is some(solution) {
        "{solution.won.game.turns.size.with_noun("move", "moves")} in the declared solution"
      } else {
        "No goal is declared yet"
      }
    </p>
  </div>
}
