import test_tabs { css, open_tab }
import ./steps { make_moves, on_floor, remark, tally }

with test_tabs

test "picking up an arrow lights the boxes that it can reach, and one move wins" {
  tab = open_tab("/")
  tab.click("Box A")
  expect tab.texts(css(".target")) == ["C", "T"]
  expect remark(tab) == "You have A.next in hand. Choose C or T to point it at."
  tab.click("Box T")
  expect on_floor(tab) == "pqCAT" and tally(tab) == "1 move par 1"
  expect remark(tab) == "Nobody held R, so I swept up. And that’s the goal. Spotless!"
}

test "a hasty move loses boxes, and Undo brings them back with their arrows" {
  tab = open_tab("/")
  shaft = tab.attribute(css("[data-arrow='R.next'] .shaft"), "d")
  make_moves(tab, "A>C")
  expect on_floor(tab) == "pqCA" and tab.count(css(".pointer")) == 4
  expect remark(tab) == "Nobody held R or T, so I swept up. The goal needs T, so you’d best undo."
  tab.click("Undo")
  expect on_floor(tab) == "pqCART" and tally(tab) == "0 moves par 1" and tab.is_disabled("Undo")
  expect tab.attribute("Box R", "aria-description") == "R.next points at T"
  expect tab.attribute(css("[data-arrow='R.next'] .shaft"), "d") == shaft
}

test "clicks that aren't moves cost nothing, and are explained" {
  tab = open_tab("/")
  make_moves(tab, "C>T")
  expect remark(tab) == "Box T is too far from C. An arrow only stretches so far."
  tab.click("Box T")
  expect remark(tab) == "Box T has no arrow of its own to move."
  tab.click("Box A")
  tab.click("Handle p")
  expect remark(tab) == "No other box is near enough for p."
  tab.click(each("Handle p", "Box C"))
  expect remark(tab).starts_with("Drag an arrow") and tally(tab) == "0 moves par 1"
}

test "Undo and Start over drop an arrow that's in hand" {
  tab = open_tab("/")
  make_moves(tab, "A>C")
  tab.click("Box A")
  expect tab.count(css(".in-hand")) == 1
  tab.click(each("Undo", "Start over"))
  expect tab.count(css(".in-hand")) == 0 and on_floor(tab) == "pqCART"
}

test "a won level takes no more moves" {
  tab = open_tab("/")
  make_moves(tab, "A>T A>C")
  expect on_floor(tab) == "pqCAT" and tally(tab) == "1 move par 1"
}

test "a won level hands over no arrow, until Undo" {
  tab = open_tab("/")
  make_moves(tab, "A>T")
  tab.press("h")
  tab.press_in("Box A", "enter")
  expect tab.count(css(".in-hand, .target, .hinted")) == 0 and tab.is_disabled("Hint")
  tab.click("Undo")
  make_moves(tab, "A>C")
  expect on_floor(tab) == "pqCA"
}

test "the lit boxes follow the arrow in hand, and leave out those that were swept" {
  tab = open_tab("/?level=prune")
  make_moves(tab, `5\6`)
  tab.click("Box 5")
  expect tab.texts(css(".target")) == ["4", "6"]
  tab.click("Box 5")
  expect tab.texts(css(".target")) == ["2", "4"]
  tab.click("Undo")
  tab.click("Box 5")
  expect tab.texts(css(".target")) == ["4", "8", "6"]
}

test "it can be played by the keyboard" {
  tab = open_tab("/")
  tab.press_in("Box A", "enter")
  tab.press("escape")
  expect tab.count(css(".target")) == 0
  tab.press_in("Box A", "space")
  tab.press_in("Box C", "enter")
  expect on_floor(tab) == "pqCA"
  tab.press(each("u", "ctrl+z", "shift+r"))
  expect on_floor(tab) == "pqCART"
}

test "a second click on a box takes its other arrow" {
  tab = open_tab("/?level=prune")
  make_moves(tab, `5\6`)
  expect on_floor(tab) == "pq5214367"
  expect tab.attribute("Box 5", "aria-description") == "5.left points at 2, 5.right points at 6"
}

test "a ring is swept although its boxes point at each other" {
  tab = open_tab("/?level=ring")
  make_moves(tab, "G>O")
  expect on_floor(tab) == "pqGO" and tab.texts(css(".swept")) == ["A", "B", "C", "D"]
}

test "the janitor goes on warning of a loss after later moves" {
  tab = open_tab("/?level=carpet")
  make_moves(tab, "R>!")
  expect remark(tab)
    == "Nobody held P, E or T, so I swept up. The goal needs them, so you’d best undo."
  make_moves(tab, "R>A")
  expect remark(tab)
    == "Nobody held !, so I swept up. The goal needs P, E, T and !, so you’d best undo."
}
