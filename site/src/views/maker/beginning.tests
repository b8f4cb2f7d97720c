import test_tabs { css, open_tab }
import ../../making/samples { slowest, small_design }
import ../../rules/model
import ../../steps { address_of, make_move, make_moves, on_floor, remark, tally }
import ./maker_steps {
  add_boxes, draw, open_copy, open_layout_without_goal, plan_of, settled_heading, small_plan,
}

with test_tabs

test "the page asks before it replaces a draft" {
  tab = open_layout_without_goal()
  tab.visit("/?level=cat")
  for label in ["Make a level", "Begin with a copy", "Cancel", "Go on with your draft"] {
    tab.click(label)
  }

  expect plan_of(tab) == small_plan
  tab.click("Make a level")
  tab.type("Level to copy", "16. Rats!")
  (choice, pieces) = each(("Begin with a copy", "pq!STAR"), ("Begin with just p and q", "pq"))
  tab.click(choice)
  tab.click("Replace")
  expect on_floor(tab) == pieces and tab.count(css("dialog")) == 0
}

test "the level to copy begins at the one that's open, or else at the first" {
  (address, first) = each(
    ("/?level=rats", "16. Rats!"),
    (address_of(small_design("A>C")), "This level"),
    ("/?level=made#oops", "1. Cart to cat"),
  )
  tab = open_tab(address)
  tab.click("Make a level")
  expect tab.texts(css("option[value='{tab.value("Level to copy")}']")) == [first]
}

test "a made level can be copied too" {
  expect plan_of(open_copy(address_of(small_design("A>C")))) == small_plan
}

test "a copy of Light pruning takes a tenth box, and not an eleventh" {
  tab = open_copy("/?level=prune")
  add_boxes(tab, "X@60,130 Y@700,130")
  expect on_floor(tab) == "pq528143679X" and remark(tab) == "A level has at most 10 boxes."
}

test "two more arrows make Light pruning roomy, and its par leaves out the maker's detour" {
  set_time_limit(2m)
  tab = open_copy("/?level=prune")
  draw(tab, "3~4 7~6")
  tab.click("Set the goal")
  make_moves(tab, `2/3 q>8 q>5 5/4 5\6`)
  tab.click("Declare the goal")
  tab.click("Try it")
  expect tally(tab) == "0 moves maker’s par 3"
}

// If a letter began another search, the par would be gone until that had ended.
test "the slowest level can be finished, and its words typed without a wait" {
  set_time_limit(8m)
  tab = open_copy(address_of(slowest()))
  tab.click("Set the goal")
  for move in slowest().solution { make_move(tab, move) }

  tab.click("Declare the goal")
  expect settled_heading(tab) == "Goal, with par 16"
  tab.type("Brief", "a".repeat(200))
  expect tab.texts(css(".goal h3")) == ["Goal, with par 16"] and tab.is_visible("Copy link")
}

test "a solution of 41 moves is refused, and one of 40 is taken" {
  set_time_limit(2m)
  tab = open_copy("/?level=salt")
  tab.click("Set the goal")
  salt = steps.start_of("salt").puzzle
  for move in model.wander(salt.floor, salt.start, 41) { make_move(tab, move) }

  tab.click("Declare the goal")
  expect remark(tab) == "The solution has 41 moves, and can have at most 40."
    and not tab.is_visible("Copy link")
  tab.click("Undo")
  tab.click("Declare the goal")
  expect tab.is_visible("Copy link")
}

test "random use never breaks the maker" {
  set_time_limit(2m)
  open_copy("/?level=salt").run_random_steps(100)
}
