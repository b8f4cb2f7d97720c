// The draft's words, its goal, and its link.
import ../../words
import ../../workshop
import ../pieces { Diagram }

pub view Sharing() {
  if workshop.finished is some(made) {
    <section class="goal">
      <h3 class="eyebrow">"Goal, with {words.par(made)}"</h3>
      <Diagram
        floor={made.puzzle.floor}
        memory={made.puzzle.goal}
        role="img"
        aria-label={words.description(made.puzzle.goal)}
      />
    </section>
  }
}
