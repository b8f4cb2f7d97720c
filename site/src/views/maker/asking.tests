// The questions that stand between a slip and the loss of a maker's work.
import json
import random
import test_tabs { BrowserTab, css, open_tab }
import vectors { vec2 }
import ../../making/samples { small_draft }
import ../../steps {
  Way, board, click_at, drag, in_hand, label_of, make_moves, on_floor, remark, tally,
}
import ./maker_steps {
  draw, goal, is_asking, link_of, no, open_draft, open_layout_with_goal, open_layout_without_goal,
  plan_of, saved_draft, settled_heading, small_plan, yes,
}

with test_tabs

test "a click on bare floor asks before it costs the moves and the goal" {
  tab = open_layout_with_goal()
  before = link_of(tab)
  click_at(tab, vec2(520.0, 250.0))
  expect remark(tab).starts_with("B and D would be too close.") and not is_asking(tab)
  click_at(tab, vec2(620.0, 250.0))
  expect is_asking(tab)
  tab.press("escape")
  tab.reload()
  expect plan_of(tab) == small_plan and link_of(tab) == before
  tab.click("Set the goal")
  expect tally(tab).starts_with("1 move") and on_floor(tab) == "pqAC"
  tab.click("Back to the layout")

  click_at(tab, vec2(620.0, 250.0))
  tab.click(yes)
  expect plan_of(tab) == small_plan + ["D (620 250) no handle reaches it"]
  expect goal(tab) is none and not tab.is_visible("Copy link")
  draw(tab, "C>D")
  expect not is_asking(tab)
  tab.click("Set the goal")
  expect on_floor(tab) == "pqABCD" and tab.is_disabled("Undo")
}

test "the name that was chosen stays on offer after a no, and is used by a yes" {
  tab = open_layout_with_goal()
  tab.type("Name", "Z")
  for (answer, pieces, offered) in [(no, "pqABC", "Z"), (yes, "pqABCZ", "D")] {
    click_at(tab, vec2(620.0, 250.0))
    expect tab.is_visible("Add box Z?")
    tab.click(answer)
    expect on_floor(tab) == pieces and tab.value("Name") == offered
  }
}

test "a maker who is back at the start hasn't won, and is asked before starting over" {
  tab = open_layout_without_goal()
  tab.click("Set the goal")
  make_moves(tab, "q>C q>A")
  expect tab.count(css(".won, .outcome")) == 0 and remark(tab) == "Every box is still held."
  expect tally(tab) == "0 moves if you declare now"
  tab.click("Box A")
  expect in_hand(tab) == "A.next"
  tab.click("Start over")
  expect tab.is_visible("This discards the 2 moves in your game. It can’t be undone.")
  tab.click(no)
  expect in_hand(tab) is none
  tab.click("Undo")
  expect tab.attribute("Handle q", "aria-description") == "q points at C"
}

test "removing a box or an arrow asks, and so does drawing one, but moving and renaming don't" {
  tab = open_layout_with_goal()
  before = link_of(tab)
  for labels in [
    ["Box C", "Remove box"].list(),
    ["Box B", "Remove B.next"],
    ["Box C", "Draw C.prev", "Box B"],
  ] {
    for label in labels { tab.click(label) }
    expect is_asking(tab)
    tab.click(no)
    expect link_of(tab) == before and plan_of(tab) == small_plan
    tab.click("Done")
  }

  drag(tab, from: vec2(430.0, 150.0), to: vec2(450.0, 130.0))
  tab.click("Box C")
  tab.type("Name", "★")
  tab.click("Rename")
  expect not is_asking(tab) and plan_of(tab)[3] == "B (450 130) B.next points at ★"
  expect goal(tab) == "p points at A, A.next points at ★, q points at A"
}

test "a maker is asked before starting over or replacing a goal, and a player never is" {
  tab = open_layout_without_goal()
  tab.click("Set the goal")
  make_moves(tab, "q>C A>C")
  for is_by_key in [false, true] {
    if is_by_key { tab.press("shift+r") } else { tab.click("Start over") }
    expect is_asking(tab)
    tab.click(no)
    expect tally(tab).starts_with("2 moves") and saved_draft(tab).moves.size == 2
  }

  for _ in 0..2 {
    tab.click("Declare the goal")
    expect not is_asking(tab) and settled_heading(tab) == "Goal, with par 2"
  }

  before = link_of(tab)
  for label in ["Undo", "Declare the goal", no] { tab.click(label) }
  expect link_of(tab) == before and not remark(tab).starts_with("So that’s the goal.")
  for label in ["Declare the goal", yes] { tab.click(label) }
  expect goal(tab) == "p points at A, A.next points at B, B.next points at C, q points at C"
  expect settled_heading(tab) == "Goal, with par 1"
    and remark(tab).starts_with("So that’s the goal.")

  tab.click("Try it")
  make_moves(tab, "q>C")
  tab.click("Start over")
  expect not is_asking(tab) and tally(tab) == "0 moves par 1"
}

// Whatever is on the maker's screens is pressed, so this covers controls that are added later too.
test "a maker who never says yes loses nothing but the moves that they undo" {
  set_time_limit(3m)
  (seed, moves, solution) = each((1, "q>C", "A>C"), (2, "", "q>C A>C"), (3, "q>C B>A", ""))
  tab = open_draft(small_draft(moves, solution))
  var dice = random.new(u64(seed)), questions = 0
  for _ in 0..120 {
    before = saved_draft(tab)
    label = press_any(tab, edit dice)
    if is_asking(tab) {
      questions += 1
      expect saved_draft(tab) == before
      if dice.below(2) == 0 { tab.click(no) } else { tab.press("escape") }
    }

    after = saved_draft(tab)
    kept = before.moves[..before.moves.size - Int(label == "Undo")]
    expect after.moves.size >= kept.size and after.moves[..kept.size] == kept
    expect after.solution == before.solution or before.solution.is_empty()

    // Undo can leave nothing to lose, and the rest of the presses would then try nothing.
    if not after.has_work() {
      tab.store(:local, "draft", json.encode(small_draft(moves, solution)))
    }
  }

  expect questions >= 5
}

// Presses one of the screen's controls, or Start over's key, and gives its label.
fn press_any(tab: BrowserTab, edit dice: random.Rng) -> Text {
  pieces = on_floor(tab).chars.list().map(label_of)
  others = tab.texts(css("main :is(button:not(:disabled), a[href='?level=draft'])"))
  labels = pieces + others + ["shift+r"]
  label = labels[dice.below(labels.size)]
  if label == "shift+r" { tab.press(label) } else { tab.click(label) }
  label
}

test "a question says what would be lost, and a yes loses just that" {
  (moves, solution, labels, question, left) = each(
    (
      "q>C q>A",
      "A>C",
      ["Box C", "Remove box"].list(),
      "Remove box C? This discards the 2 moves in your game and the goal that you declared, with its 1-move solution.",
      (0, 0),
    ),
    (
      "q>C",
      "",
      ["Handle p", "Remove p’s arrow"],
      "Remove p’s arrow? This discards the 1 move in your game.",
      (0, 0),
    ),
    (
      "",
      "q>C A>C",
      ["Box C", "Draw C.prev", "Box B"],
      "Draw C.prev to B? This discards the goal that you declared, with its 2-move solution.",
      (0, 0),
    ),
    (
      "q>C q>A",
      "A>C",
      ["Set the goal", "Start over"],
      "Start over? This discards the 2 moves in your game.",
      (0, 1),
    ),
    (
      "q>C",
      "q>C A>C",
      ["Set the goal", "Declare the goal"],
      "Replace the goal? This discards the goal that you declared, with its 2-move solution.",
      (1, 1),
    ),
  )
  tab = open_draft(small_draft(moves, solution))
  for label in labels { tab.click(label) }
  expect tab.texts(css("dialog")) == ["{question} It can’t be undone. {no} {yes}"]
  tab.click(yes)
  expect (saved_draft(tab).moves.size, saved_draft(tab).solution.size) == left
    and not is_asking(tab)
}

test "nothing is asked about a goal that's refused, or the same one after a detour" {
  (moves, answer) = each(("q>C q>A", "This is the start,"), ("q>C q>A A>C", "So that’s the goal."))
  draft = small_draft(moves, solution: "A>C")
  tab = open_draft(draft)
  for label in ["Set the goal", "Declare the goal"] { tab.click(label) }
  expect remark(tab).starts_with(answer) and not is_asking(tab) and saved_draft(tab) == draft
}

test "a yes doesn't cover a goal that another tab declared while the question was open" {
  tab = open_draft(small_draft("A>C", solution: ""))
  for label in ["Box C", "Remove box"] { tab.click(label) }
  open_tab("/?level=draft&step=goal").click("Declare the goal")
  tab.click(yes)
  expect tab.has_text(css("dialog"), "the goal that you declared")
  expect saved_draft(tab) == small_draft("A>C", solution: "A>C")
  tab.click(yes)
  expect on_floor(tab) == "pqAB" and not saved_draft(tab).has_work()
}

test "a yes to a new goal declares the floor as it is now, if another tab has renamed a box" {
  tab = open_draft(small_draft("q>C", solution: "A>C"))
  other = open_tab("/?level=draft")
  for label in ["Set the goal", "Declare the goal"] { tab.click(label) }
  other.click("Box C")
  other.type("Name", "★")
  other.click("Rename")
  for _ in 0..2 { tab.click(yes) }
  expect goal(tab) == "p points at A, A.next points at B, B.next points at ★, q points at ★"
}

test "a tab that has missed another's work can't overwrite it" {
  (first, last) = each(
    (["Box C"].list(), ["Remove box"].list()),
    (["Set the goal", "Handle q"], ["Box C"]),
    (["Set the goal"], ["Undo"]),
  )
  tab = open_draft(small_draft(if last == ["Undo"] { "q>C" } else { "" }, solution: ""))
  for label in first { tab.click(label) }
  newer = small_draft("q>C B>A A>C", solution: "")
  tab.store(:local, "draft", json.encode(newer), is_heard: false)
  for label in last { tab.click(label) }
  expect saved_draft(tab) == newer and tab.texts(css(".tally b"))[0].starts_with("3 ")
}

test "a tab that hasn't heard of the draft still asks before it begins another" {
  tab = open_tab("/")
  tab.click("Make a level")
  draft = small_draft("A>C", solution: "A>C")
  tab.store(:local, "draft", json.encode(draft), is_heard: false)
  tab.click("Begin with just p and q")
  expect saved_draft(tab) == draft and tab.is_visible("Replace your draft?")
}

test "one yes replaces the draft, even if another tab has changed it meanwhile" {
  tab = open_draft(small_draft("", solution: ""))
  for label in ["Make a level", "Begin with just p and q"] { tab.click(label) }
  expect tab.is_visible("This browser keeps one draft, so “Untitled” will be lost.")
  tab.store(:local, "draft", json.encode(small_draft("A>C", solution: "A>C")))
  tab.click("Replace")
  expect on_floor(tab) == "pq" and not is_asking(tab)
}

test "work that couldn't be saved is asked about too" {
  tab = open_draft(small_draft("", solution: ""))
  tab.set_storage_full(true)
  tab.click("Set the goal")
  make_moves(tab, "q>C A>C")
  for label in ["Start over", no, "Make a level", "Begin with just p and q", "Cancel", "Close"] {
    tab.click(label)
  }

  expect tally(tab).starts_with("2 moves")
}

test "the browser's Back says no" {
  draft = small_draft("A>C", solution: "")
  tab = open_draft(draft)
  for label in ["Set the goal", "Start over"] { tab.click(label) }
  tab.back()
  expect saved_draft(tab) == draft and not is_asking(tab)
}

// A question is in the middle of the window, so its Yes can come up under the pointer.
test "a double click or a double tap on the floor doesn't say yes to the question that it brings up" {
  way = each(Way.mouse, :touch)
  draft = small_draft("A>C", solution: "A>C")
  tab = open_draft(draft, way)
  tab.resize(1280, 800)
  click_at(tab, vec2(620.0, 250.0))
  (button, frame) = (tab.bounding_box(yes), tab.bounding_box(board))
  tab.click(no)
  scale = 760.0 / frame.width
  (x, y) = ((button.x + 9.0 - frame.x) * scale, (button.y + 9.0 - frame.y) * scale)
  if way == :mouse {
    tab.point_at(board, x, y)
    tab.double_click(board)
  } else {
    click_at(tab, vec2(x, y), way)
    tab.finger_down(yes, 9.0, 9.0)
    tab.finger_up()
  }

  expect saved_draft(tab) == draft and is_asking(tab)
}

test "a held key doesn't say yes" {
  (label, key) = (each("Start over", "Declare the goal", "Add box"), each("enter", "space"))
  draft = small_draft("q>C", solution: "A>C")
  tab = open_draft(draft)
  if label == "Add box" { tab.type("Across", "620") } else { tab.click("Set the goal") }
  tab.focus(label)
  tab.key_down(key)
  for _ in 0..5 { tab.key_repeat(key) }
  tab.key_up(key)
  expect saved_draft(tab) == draft and is_asking(tab)
}
