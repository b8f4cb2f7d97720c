import widgets/shortcuts
import ./titled_dialog { TitledDialog }
import ./toolbar

pub view Help(on.close) {
  <TitledDialog class="help" title="How to play" on.close={on.close()}>
    <p>
      <b>"Boxes are objects, and arrows are pointers. "</b>
      "The two brass handles, p and q, are your program’s only variables."
    </p>
    <p>
      <b>"A move points one arrow at another nearby box. "</b>
      "Drag it there, or click where it starts and then where it should point. "
      "If a box has two arrows, a second click takes the other one."
    </p>
    <p>
      <b>"Then the janitor sweeps. "</b>
      "He takes every box that no chain of arrows reaches from a handle. Undo brings it all back."
    </p>
    <p>
      <b>"Match the goal, handles and all. "</b>
      "Dotted arrows are still to be placed, and a box with a cross has to go. "
      "Par is the fewest moves possible, and earns three stars. Up to two moves more earn two."
    </p>
    <p>
      <b>"Anyone can make a level, and share it as a link. "</b>
      "If it’s too roomy to search, it has a maker’s par, which you may be able to beat."
    </p>
    <h3 class="eyebrow">"Keys"</h3>
    <p>"Tab goes from box to box, and Enter clicks one."</p>
    <shortcuts.Sheet commands={toolbar.commands}/>
  </TitledDialog>
}
