import test_tabs { css, open_tab, wait }
import ../steps { make_moves, on_floor }

with test_tabs

test "swept boxes leave the game at once, and reach the dustpan one by one" {
  tab = open_tab("/")
  make_moves(tab, "A>C")
  expect tab.texts(css(".swept")) == ["R", "T"] and tab.count(css(".litter .arrow")) == 1
  wait(400ms)
  expect tab.texts(css(".in-pan")) == ["R"] and tab.count(css(".janitor.working")) == 1
  wait(1s)
  expect tab.texts(css(".in-pan")) == ["R", "T"]
  expect tab.count(css(".janitor.working, .litter .arrow")) == 0
}

test "Undo empties the dustpan, even in the middle of a sweep" {
  set_time_limit(120s)
  tab = open_tab("/")
  make_moves(tab, "A>C")
  wait(each(100ms, 400ms, 2s))
  tab.click("Undo")
  wait(each(0s, 2s))
  expect on_floor(tab) == "pqCART" and tab.count(css(".swept, .in-pan, .janitor.working")) == 0

  // He has to fetch them again the next time.
  make_moves(tab, "A>C")
  expect tab.count(css(".in-pan")) == 0
}
