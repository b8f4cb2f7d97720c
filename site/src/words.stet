// How the page puts boxes and arrows into sentences.
import ./levels/level { Level }
import ./making/draft { Draft, Objection, Request }
import ./making/solution { most_moves }
import ./making/layout { Layout, Refusal, least_gap, most_boxes }
import ./rules/attempt { Attempt }
import ./rules/game { Game }
import ./rules/memory { Memory }
import ./rules/reach { Arrow, Node, is_handle }
import ./rules/solver { Hint }

pub fn label(node: Node) -> Text {
  if is_handle(node) { "Handle {node}" } else { "Box {node}" }
}

// An arrow's name, such as "p" or "A.next".
pub fn name(arrow: Arrow) -> Text {
  if is_handle(arrow.owner) { "{arrow.owner}" } else { "{arrow.owner}.{arrow.field.name}" }
}

pub fn field_name(arrow: Arrow) -> Text {
  if is_handle(arrow.owner) { "{arrow.owner}’s arrow" } else { name(arrow) }
}

pub fn statement(arrow: Arrow) -> Text { "{name(arrow)} points at {arrow.target}" }

pub fn description(memory: Memory) -> Text { memory.arrows.map(statement).join(", ") }

// A list such as "A, B and C".
pub fn listing(boxes: [Node], joiner: Str = "and") -> Text {
  names = boxes.map(box => "{box}")
  if names.size < 2 { return names.join("") }
  "{names[..names.size - 1].join(", ")} {joiner} {names[names.size - 1]}"
}

expect [listing(['A']), listing(['A', 'B'], joiner: "or"), listing(['A', 'B', 'C'])]
  == ["A", "A or B", "A, B and C"]

pub fn par(played: Level) -> Text {
  if played.is_roomy() { "maker’s par {played.par}" } else { "par {played.par}" }
}

// How far the floor is from the goal, as in "2 arrows to place, 1 box to lose".
pub fn work_left(attempt: Attempt) -> Text {
  (arrows, boxes) = (attempt.missing().size, attempt.unwanted().size)
  to_place = "{arrows.with_noun("arrow", "arrows")} to place"
  if boxes == 0 { to_place } else { "{to_place}, {boxes.with_noun("box", "boxes")} to lose" }
}

// The answer to something that the player did, which changed nothing on the floor.
pub type Notice =
  | no_arrow(Node)
  | too_far(Arrow)
  | hint(Hint, is_roomy: Bool)
  | goal_set
  | goal_refused(Objection)

// What the janitor has to say. With no notice and nothing in hand, he gives his report.
pub fn remark(game: Game, in_hand: Arrow?, notice: Notice?, report: Str) -> Text {
  match (notice, in_hand) {
    (some(:no_arrow(box)), _) => "Box {box} has no arrow of its own to move."
    (some(:too_far(move)), _) =>
      "Box {move.target} is too far from {move.owner}. An arrow only stretches so far."
    (some(:hint(hint, is_roomy)), _) => if is_roomy { makers_advice(hint) } else { advice(hint) }
    (some(:goal_set), _) => "So that’s the goal. I’ve made a note of it."
    (some(:goal_refused(reason)), _) => explanation(reason)
    (none, some(arrow)) => offer(arrow, game.targets(arrow))
    (none, none) => report
  }
}

fn advice(hint: Hint) -> Text {
  match hint {
    :try_move(move, left) => "Between us, I’d point {name(move)} at {move.target}. You’re {left.with_noun("move", "moves")} from the goal."
    :go_back(moves) =>
      "There’s no way to the goal from here. Undo {moves.with_noun("move", "moves")}."
  }
}

// In a roomy level there may be other ways than the maker's, and shorter ones.
fn makers_advice(hint: Hint) -> Text {
  match hint {
    :try_move(move, left) => "Between us, I’d point {name(move)} at {move.target}. The maker’s way, {left.with_noun("move remains", "moves remain")}."
    :go_back(moves) =>
      "I only know the maker’s way. Undo {moves.with_noun("move", "moves")} to get back to it."
  }
}

fn offer(arrow: Arrow, targets: [Node]) -> Text {
  if targets.is_empty() { return "No other box is near enough for {name(arrow)}." }
  "You have {name(arrow)} in hand. Choose {listing(targets, joiner: "or")} to point it at."
}

// What the latest move swept.
pub fn sweep_report(game: Game) -> Text {
  turn = game.turns.last()
    else return "Drag an arrow to a nearby box. Or click where it starts, and then where it should point."
  if turn.swept.is_empty() {
    "Every box is still held."
  } else {
    "Nobody held {listing(turn.swept, joiner: "or")}, so I swept up."
  }
}

// The same, and what that means for the goal.
pub fn goal_report(attempt: Attempt) -> Text {
  chore = sweep_report(attempt.game)
  turn = attempt.game.turns.last() else return chore
  if attempt.is_won() { return "{chore} And that’s the goal. Spotless!" }
  if attempt.losses().is_empty() { return chore }
  if attempt.losses() == turn.swept and turn.swept.size > 1 {
    return "{chore} The goal needs them, so you’d best undo."
  }

  warning = "The goal needs {listing(attempt.losses())}, so you’d best undo."
  if turn.swept.is_empty() { warning } else { "{chore} {warning}" }
}

// What he has to say while a level is being laid out.
pub fn layout_remark(start: Layout, pending: Arrow?, refusal: Objection?) -> Text {
  if refusal is some(reason) { return explanation(reason) }
  if pending is some(arrow) { return "Choose a box for {name(arrow)} to point at." }
  var needs = start.empty_handles().map(handle => "Handle {handle} needs an arrow.")
  if not start.strays().is_empty() {
    needs.push("No handle reaches {listing(start.strays(), joiner: "or")} yet.")
  }

  if needs.is_empty() {
    "Every box is held, so you can go on to the goal."
  } else {
    needs.join(" ")
  }
}

// What a maker is asked before they lose any work.
pub fn question(request: Request) -> Text {
  match request {
    :change(:add(place)) => "Add box {place.node}?"
    :change(:remove(box)) => "Remove box {box}?"
    :change(:draw(arrow)) => "Draw {field_name(arrow)} to {arrow.target}?"
    :change(:erase(arrow)) => "Remove {field_name(arrow)}?"
    :change(:move(_) | :rename(_, _)) => panic("moving and renaming cost nothing")
    :start_over => "Start over?"
    :declare_goal => "Replace the goal?"
  }
}

pub fn loss(request: Request, draft: Draft) -> Text {
  var lost = List<Text>()
  if request is not :declare_goal and not draft.moves.is_empty() {
    lost.push("the {draft.moves.size.with_noun("move", "moves")} in your game")
  }

  if request is not :start_over and not draft.solution.is_empty() {
    lost.push("the goal that you declared, with its {draft.solution.size}-move solution")
  }

  "This discards {lost.join(" and ")}. It can’t be undone."
}

fn explanation(objection: Objection) -> Text {
  match objection {
    :bad_layout(refusal) => broken_rule(refusal)
    :solution_too_far(move) => "Your solution points {name(move)} at {move.target}, and that wouldn’t reach. Declare a goal without that move first."
    :move_too_far(move) => "One of your moves points {name(move)} at {move.target}, and that wouldn’t reach. Undo that move first."
    :bad_length(0) => "This is the start, so the solution has no moves. It needs at least one."
    :bad_length(moves) => "The solution has {moves} moves, and can have at most {most_moves}."
  }
}

fn broken_rule(refusal: Refusal) -> Text {
  match refusal {
    :too_many_boxes => "A level has at most {most_boxes} boxes."
    :not_placed(node) => "{node} has to be on the floor."
    :bad_name(_) => "A box’s name is a capital from A to Z, a digit, ! or ★."
    :name_taken(box) => "There’s already a box named {box}."
    :off_the_floor(node) => "{node} has to stand wholly on the floor."
    :too_close(one, other) =>
      "{one} and {other} would be too close. Their middles have to be {least_gap} apart."
    :third_arrow(box) => "Box {box} already has two arrows, and can’t have a third."
    :field_taken(arrow) => "{name(arrow)} already has an arrow. Remove that one first."
    :field_of_handle(_) => "A handle has one arrow, and no fields."
    :points_at_itself(arrow) => "{arrow.owner} can’t point at itself."
    :points_at_handle(arrow) => "An arrow has to point at a box, and {arrow.target} is a handle."
    :too_far(arrow) =>
      "{name(arrow)} wouldn’t reach {arrow.target}. An arrow only stretches so far."
  }
}
