// The steps of making a level.
import ../../editing
import ../../making/layout { most_boxes }
import ../../words
import ../../workshop
import ./carrying
import ./panel { Panel }
import ./plan { Plan }

pub view LayingOut() {
  task start_empty_handed { editing.choose(none) }

  <main
    on.keydown.escape={
      editing.choose(none)
      carrying.cancel()
    }
  >
    <section class="brief">
      <p class="eyebrow">"Make a level, step 1 of 2"</p>
      <h2>"Lay out the start"</h2>
      <p>
        "Click the floor to add a box, and a box or a handle to draw its arrows. " "Move one by dragging, or with the arrow keys."
      </p>
    </section>
    <section class="play" aria-label="Memory">
      <div class="room">
        <Plan/>
        <p class="remark below" class.alarm={editing.refusal is not none} role="status">
          {words.layout_remark(workshop.start, editing.pending, editing.refusal)}
        </p>
      </div>
      <div class="toolbar">
        <p class="tally"><b>"{workshop.start.boxes().size} of {most_boxes} boxes"</b></p>
      </div>
    </section>
    <aside><Panel/></aside>
  </main>
}
