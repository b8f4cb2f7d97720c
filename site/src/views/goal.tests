import test_tabs { css, open_tab }
import ../levels/course
import ../steps { make_moves }

with test_tabs

test "the chalk shows the arrow from A to T, and crosses out R" {
  tab = open_tab("/")
  expect tab.attribute(css(".chalk .shaft"), "d") == "M 451.0 320.0 Q 530.0 320.0 593.0 320.0"
  expect tab.attribute(css(".cross"), "transform") == "translate(530 150)"
}

test "the work that's left follows the moves" {
  tab = open_tab("/?level=prune")
  expect tab.texts(css(".work-left")) == ["2 arrows to place, 4 boxes to lose"]
  make_moves(tab, "5/4")
  expect tab.texts(css(".work-left")) == ["1 arrow to place, 2 boxes to lose"]
  expect tab.count(css(".chalk")) == 1 and tab.count(css(".cross")) == 2
  tab.visit("/?level=form")
  expect tab.texts(css(".work-left")) == ["3 arrows to place"]
}

test "the chalk can be wiped, and stays wiped" {
  tab = open_tab("/")
  tab.click("Chalk the goal on the floor")
  tab.reload()
  expect tab.count(css(".chalk, .cross")) == 0
}

test "a swept box that the goal needs leaves its outline" {
  tab = open_tab("/")
  make_moves(tab, "A>C")
  expect tab.attribute(css(".outline"), "transform") == "translate(640 320)"
}

test "on every level, the chalk shows the goal's arrows that the floor lacks, handles' included" {
  set_time_limit(2m)
  tab = open_tab("/")
  for level in course.levels {
    (start, wanted) = (level.puzzle.start, level.puzzle.goal)
    tab.visit("/?level={level.id}")
    expect tab.count(css(".chalk")) == wanted.arrows.count(arrow => not start.arrows.has(arrow))
    expect tab.count(css(".cross")) == start.boxes.size - wanted.boxes.size
  }
}
