import test_tabs { css, open_tab }
import ../levels/course
import ../steps { make_moves, remark, tally }

with test_tabs

test "a hint hands over the right arrow, and isn't a move" {
  tab = open_tab("/?level=carpet")
  tab.click("Hint")
  tab.press("h")
  expect remark(tab) == "Between us, I’d point q at P. You’re 2 moves from the goal."
  expect tab.attribute(css(".held"), "data-arrow") == "q" and tab.texts(css(".hinted")) == ["P"]
  expect tally(tab) == "0 moves par 2"
}

test "after a loss, a hint says how far to go back" {
  tab = open_tab("/?level=carpet")
  make_moves(tab, "q>P q>C R>! A>C")
  tab.click("Hint")
  expect remark(tab) == "There’s no way to the goal from here. Undo 2 moves."
}

test "following the hints wins every level at par" {
  set_time_limit(5m)
  tab = open_tab("/")
  for level in course.levels {
    for _ in 0..level.par {
      tab.click("Hint")
      tab.click(css(".hinted"))
    }

    if course.after(level) is not none { tab.click("Next level") }
  }

  expect tab.is_visible("That was the last level. You have 54 of 54 stars.")
}
