import test_tabs { css, open_tab }
import ../steps { make_moves }

with test_tabs

test "moves are written as code, and Undo takes their lines away" {
  tab = open_tab("/?level=form")
  make_moves(tab, "q>R F>O q>F")
  expect tab.texts(css(".program")) == ["q = p.next p.next = q.next q = p # swept: R"]
  tab.click("Undo")
  expect tab.texts(css(".program")) == ["q = p.next p.next = q.next"]
}

test "pointing at a box lights the chain that holds it" {
  tab = open_tab("/?level=prune")
  tab.hover("Box 4")
  expect tab.texts(css(".caption")) == ["4 is held as p.left.right"]
  expect tab.count(css(".traced")) == 3 and tab.count(css(".traced[data-arrow='2.right']")) == 1
  tab.hover("Levels")
  expect tab.count(css(".caption, .traced")) == 0
}
