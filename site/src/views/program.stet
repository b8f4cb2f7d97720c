// The player's moves as code, and the chain that holds the box under the pointer or the focus.
import extra/code_view
import ../hand
import ../play
import ../rules/floor { height, width }
import ../rules/game { Turn }
import ../rules/reach { Arrow, Node }
import ../rules/script

var inspected: Node? = none

pub live traced: List<Arrow> = match (@inspected, play.game) {
  (some(node), some(game)) if hand.arrow is none => script.chain_to(game.memory, node) else []
  else => []
}

pub fn inspect(node: Node) { @inspected = node }

// The pointer may leave one box while the focus is showing another, or the other way round.
pub fn leave(node: Node) {
  if @inspected == node { @inspected = none }
}

// This lies just below the floor, where no box can stand on it.
pub view Caption() {
  if @traced.last() is some(last) {
    <text class="caption" class.long={@traced.size > 8} x={width / 2} y={height + 16}>
      "{last.target} is held as {script.expression(@traced)}"
    </text>
  }
}

pub view Program(turns: [Turn]) {
  <section>
    <h3 class="eyebrow">"Your moves, as code"</h3>
    if turns.is_empty() {
      <p class="muted">"Each move is one assignment. They’ll be written out here."</p>
    } else {
      <div class="program" follow={turns.size}>
        <code_view.Lines
          text={script.program(turns)}
          language="python"
          line_numbers={false}
          wrap={true}
        />
      </div>
    }
  </section>
}
