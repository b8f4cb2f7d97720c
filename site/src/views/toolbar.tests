import test_tabs { css, open_tab }
import ../levels/course
import ../steps { make_moves, remark, tally }

with test_tabs

test "a hint hands over the right arrow, and isn't a move" {
  tab = open_tab("/?level=carpet")
  tab.click("Hint")
  tab.press("h")
  expect remark(tab) == "Between us, I’d point q at P. You’re 2 moves from the goal."
  expect tab.attribute(css(".in-hand"), "data-arrow") == "q" and tab.texts(css(".hinted")) == ["P"]
  expect tally(tab) == "0 moves par 2"
}

test "after a loss, a hint says how far to go back" {
  tab = open_tab("/?level=carpet")
  make_moves(tab, "q>P q>C R>! A>C")
  tab.click("Hint")
  expect remark(tab) == "There’s no way to the goal from here. Undo 2 moves."
}

test "a hint leads out of a dead end, and on to a win" {
  tab = open_tab("/?level=prune")
  make_moves(tab, `p>2 5/6 5\4 p>5`)
  tab.click("Hint")
  expect remark(tab) == "There’s no way to the goal from here. Undo 1 move."
  expect tab.count(css(".in-hand, .hinted")) == 0
  tab.click("Undo")
  for left in ["3 moves", "2 moves", "1 move"] {
    tab.click("Hint")
    expect remark(tab).ends_with("You’re {left} from the goal.")
    tab.click(css(".hinted"))
  }

  expect tab.texts(css(".outcome h3")) == ["Won in 6 moves. It can be done in 2."]
}

test "following the hints wins every level at par" {
  set_time_limit(5m)
  tab = open_tab("/")
  for level in course.levels {
    for _ in 0..level.par {
      tab.click("Hint")
      tab.click(css(".hinted"))
    }

    if course.after(level) is not none { tab.click("Next level") }
  }

  expect tab.is_visible("That was the last level. You have 54 of 54 stars.")
}
