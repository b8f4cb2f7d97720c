// The questions that stand between a slip and the loss of a maker's work.
import random
import test_tabs { BrowserTab, css }
import ../../steps { label_of, make_moves, on_floor, remark, tally }
import ./hands {
  begin_drag, draw, goal, is_asking, link_of, no, open_draft, small_draft, open_small_board,
  open_small_level, plan_of, saved_draft, settled_heading, small_plan, stroke, yes,
}

with test_tabs

fn click_floor(tab: BrowserTab, x: F64, y: F64) { stroke(tab, :mouse, from: (x, y), to: (x, y)) }

test "a click on bare floor asks before it costs the moves and the goal" {
  tab = open_small_level()
  before = link_of(tab)
  click_floor(tab, 520.0, 250.0)
  expect remark(tab).starts_with("B and D would be too close.") and not is_asking(tab)
  click_floor(tab, 620.0, 250.0)
  expect is_asking(tab)
  tab.press("escape")
  tab.reload()
  expect plan_of(tab) == small_plan and link_of(tab) == before
  tab.click("Set the goal")
  expect tally(tab).starts_with("1 move") and on_floor(tab) == "pqAC"
  tab.click("Back to the layout")

  click_floor(tab, 620.0, 250.0)
  tab.click(yes)
  expect plan_of(tab) == small_plan + ["D (620 250) no handle reaches it"]
  expect goal(tab) is none and not tab.is_visible("Copy link")
  draw(tab, "C>D")
  expect not is_asking(tab)
  tab.click("Set the goal")
  expect on_floor(tab) == "pqABCD" and tab.is_disabled("Undo")
}

test "removing a box or an arrow asks, and so does drawing one, but moving and renaming don't" {
  tab = open_small_level()
  before = link_of(tab)
  for labels in [
    ["Box C", "Remove box"].list(),
    ["Box B", "Remove B.next"],
    ["Box C", "Draw C.prev", "Box B"],
  ] {
    for label in labels { tab.click(label) }
    expect is_asking(tab)
    tab.click(no)
    expect link_of(tab) == before and plan_of(tab) == small_plan
    tab.click("Done")
  }

  begin_drag(tab, from: (430.0, 150.0), to: (450.0, 130.0))
  tab.pointer_up()
  tab.click("Box C")
  tab.type("Name", "★")
  tab.click("Rename")
  expect not is_asking(tab) and plan_of(tab)[3] == "B (450 130) B.next points at ★"
  expect goal(tab) == "p points at A, A.next points at ★, q points at A"
}

test "a maker is asked before starting over or replacing a goal, and a player never is" {
  tab = open_small_board()
  tab.click("Set the goal")
  make_moves(tab, "q>C A>C")
  for is_by_key in [false, true] {
    if is_by_key { tab.press("shift+r") } else { tab.click("Start over") }
    expect is_asking(tab)
    tab.click(no)
    expect tally(tab).starts_with("2 moves") and saved_draft(tab).moves.size == 2
  }

  for _ in 0..2 {
    tab.click("Declare the goal")
    expect not is_asking(tab) and settled_heading(tab) == "Goal, with par 2"
  }

  before = link_of(tab)
  for label in ["Undo", "Declare the goal", no] { tab.click(label) }
  expect link_of(tab) == before and not remark(tab).starts_with("So that’s the goal.")
  for label in ["Declare the goal", yes] { tab.click(label) }
  expect goal(tab) == "p points at A, A.next points at B, B.next points at C, q points at C"
  expect settled_heading(tab) == "Goal, with par 1"
    and remark(tab).starts_with("So that’s the goal.")

  tab.click("Try it")
  make_moves(tab, "q>C")
  tab.click("Start over")
  expect not is_asking(tab) and tally(tab) == "0 moves par 1"
}

// Whatever is on the maker's screens is pressed, so this covers controls that are added later too.
test "a maker who never says yes loses nothing but the moves that they undo" {
  set_time_limit(3m)
  (seed, moves, solution) = each((1, "q>C", "A>C"), (2, "", "q>C A>C"), (3, "q>C B>A", ""))
  tab = open_draft(small_draft(moves, solution))
  var dice = random.new(u64(seed)), questions = 0
  for _ in 0..120 {
    before = saved_draft(tab)
    label = press_any(tab, edit dice)
    if is_asking(tab) {
      questions += 1
      expect saved_draft(tab) == before
      if dice.below(2) == 0 { tab.click(no) } else { tab.press("escape") }
    }

    after = saved_draft(tab)
    kept = before.moves[..before.moves.size - Int(label == "Undo")]
    expect after.moves.size >= kept.size and after.moves[..kept.size] == kept
    expect after.solution == before.solution or before.solution.is_empty()
  }

  expect questions >= 5
}

// Presses one of the screen's controls, or Start over's key, and gives its label.
fn press_any(tab: BrowserTab, edit dice: random.Rng) -> Text {
  pieces = on_floor(tab).chars.list().map(label_of)
  others = tab.texts(css("main :is(button:not(:disabled), a[href='?level=draft'])"))
  labels = pieces + others + ["shift+r"]
  label = labels[dice.below(labels.size)]
  if label == "shift+r" { tab.press(label) } else { tab.click(label) }
  label
}
