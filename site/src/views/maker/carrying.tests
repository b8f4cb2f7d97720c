import random
import test_tabs { css }
import vectors { vec2 }
import ../../making/samples { small_draft }
import ../../steps { Way, begin_drag, board, click_at, drag, make_moves, on_floor, remark, tally }
import ./maker_steps {
  link_of, open_copy, open_draft, open_layout_with_goal, open_layout_without_goal, plan_of,
  saved_draft, small_plan,
}

with test_tabs

test "a click on the floor lets go of the chosen piece, and the next adds a box there" {
  tab = open_layout_without_goal()
  tab.click("Box A")
  for expected in [small_plan, small_plan + ["D (620 150) no handle reaches it"]] {
    click_at(tab, vec2(622.0, 148.0))
    expect plan_of(tab) == expected and tab.count(css(".chosen")) == 0
  }
}

test "a drag carries a piece by the point where it was taken, and isn't a click" {
  tab = open_layout_without_goal()
  begin_drag(tab, from: vec2(450.0, 360.0), to: vec2(570.0, 310.0))
  expect tab.attribute(css(".carried"), "transform") == "translate(550 300)"
  tab.pointer_up()
  expect plan_of(tab) == small_plan[..4] + ["C (550 300)"]
    and tab.count(css(".chosen, .carried")) == 0
  tab.click("Box C")
  expect tab.texts(css(".chosen")) == ["C"]
}

test "a piece goes back if its drag is refused or called off" {
  tab = open_layout_without_goal()
  (to, is_called_off, words) = each(
    (vec2(680.0, 350.0), false, "B.next wouldn’t reach C."),
    (vec2(800.0, 350.0), false, "C has to stand wholly on the floor."),
    (vec2(550.0, 300.0), true, "Every box is held"),
  )
  begin_drag(tab, from: vec2(430.0, 350.0), to)
  if is_called_off { tab.press("escape") }
  tab.pointer_up()
  expect plan_of(tab) == small_plan and remark(tab).starts_with(words)
}

test "a second finger calls off the drag of a piece" {
  tab = open_copy("/?level=cat")
  before = plan_of(tab)
  begin_drag(tab, from: vec2(640.0, 320.0), to: vec2(640.0, 360.0), way: :touch)
  expect tab.attribute(css(".carried"), "transform") == "translate(640 360)"
  tab.finger_down(board, 240.0, 280.0, finger: 2)
  for finger in [1, 2] { tab.finger_up(finger) }
  expect plan_of(tab) == before and tally(tab) == "4 of 10 boxes"
}

test "a drag that just misses a box keeps the boxes and the link" {
  tab = open_layout_with_goal()
  before = link_of(tab)
  drag(tab, from: vec2(474.0, 350.0), to: vec2(620.0, 250.0))
  expect tally(tab) == "3 of 10 boxes" and link_of(tab) == before and tab.count(css("dialog")) == 0
}

test "a drag from an arrow keeps the boxes and the link" {
  tab = open_copy("/?level=cat")
  tab.click("Set the goal")
  make_moves(tab, "A>T")
  for label in ["Declare the goal", "Back to the layout"] { tab.click(label) }
  before = link_of(tab)
  drag(tab, from: vec2(585.0, 235.0), to: vec2(690.0, 60.0))
  expect tally(tab) == "4 of 10 boxes" and link_of(tab) == before and tab.count(css("dialog")) == 0
}

test "with no goal, a drag across the floor adds no box, and the next click does" {
  tab = open_layout_without_goal()
  drag(tab, from: vec2(474.0, 350.0), to: vec2(620.0, 250.0))
  expect plan_of(tab) == small_plan
  tab.pointer_down()
  tab.pointer_up()
  expect plan_of(tab) == small_plan + ["D (620 250) no handle reaches it"]
}

test "a drag that begins on no piece changes nothing, wherever it goes and whatever is chosen" {
  set_time_limit(2m)
  (way, moves) = each((Way.mouse, ""), (:mouse, "A>C"), (:touch, "A>C"))
  draft = small_draft(moves, solution: moves)
  tab = open_draft(draft, way)
  var dice = random.new(1)
  for labels in [List<Text>(), ["Box C"], ["Draw C.prev"]] {
    for label in labels { tab.click(label) }
    before = tab.screen()
    for _ in 0..8 {
      (x, y) = (10 + dice.below(740), 10 + dice.below(480))
      if draft.start.places.any(it => max((it.x - x).abs(), (it.y - y).abs()) < 70) { continue }
      piece = draft.start.places[dice.below(5)]
      to = if dice.below(2) == 0 { (piece.x, piece.y) } else { (760 - x, (y + 250) % 500) }
      drag(tab, from: vec2(F64(x), F64(y)), to: vec2(F64(to.0), F64(to.1)), way)
      expect saved_draft(tab) == draft and tab.screen() == before
    }
  }
}

test "a drag across the floor is no click, even if it's called off or comes back" {
  tab = open_draft(small_draft("", solution: ""))
  is_called_off = each(true, false)
  tab.point_at(board, 620.0, 250.0)
  tab.pointer_down()
  if is_called_off { tab.press("escape") }
  tab.point_at(board, 800.0, 250.0)
  tab.point_at(board, 620.0, 250.0)
  tab.pointer_up()
  expect plan_of(tab) == small_plan
}

test "the mouse's drag across the floor is no click, even if a touch is interrupted meanwhile" {
  tab = open_draft(small_draft("", solution: ""))
  tab.finger_down(board, 620.0, 50.0)
  begin_drag(tab, from: vec2(520.0, 450.0), to: vec2(620.0, 250.0))
  tab.cancel_touch()
  tab.pointer_up()
  expect plan_of(tab) == small_plan
}

test "a click that wanders by a few pixels still adds a box" {
  tab = open_draft(small_draft("", solution: ""))
  drag(tab, from: vec2(616.0, 247.0), to: vec2(620.0, 250.0))
  expect plan_of(tab) == small_plan + ["D (620 250) no handle reaches it"]
}

test "the arrow keys move a piece, as far as the rules allow" {
  tab = open_layout_without_goal()
  for key in ["alt+up", "up", "left", "right", "right", "down", "down", "down", "down", "down"] {
    tab.press_in("Box C", key)
  }

  expect plan_of(tab)[4] == "C (440 380)" and remark(tab).starts_with("B.next wouldn’t reach C.")
}
