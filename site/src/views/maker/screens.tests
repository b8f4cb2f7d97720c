import random
import test_tabs { BrowserTab, css, open_tab }
import ../../making/link
import ../../making/samples { small_board, small_draft }
import ../../rules/moves { all_choices }
import ../../steps { make_move, make_moves, on_floor, remark, tally }
import ./maker_steps {
  add_boxes, draw, goal, is_asking, link_of, move_piece, open_draft, open_game_with_goal,
  open_layout_without_goal, plan_of, saved_draft, settled_heading, small_plan, yes,
}
import ../../making/solution

with test_tabs

const without_b = "p points at A, A.next points at C, q points at A"

test "a goal needs a move, and lasts until a box or an arrow comes or goes" {
  tab = open_layout_without_goal()
  tab.click("Set the goal")
  make_moves(tab, "q>C q>A")
  tab.click("Declare the goal")
  expect remark(tab) == "This is the start, so the solution has no moves. It needs at least one."
  expect goal(tab) is none
  make_moves(tab, "A>C")
  tab.click("Declare the goal")
  expect goal(tab) == without_b and tally(tab) == "1 move if you declare now"
  expect remark(tab).starts_with("So that’s the goal.")

  tab.click("Back to the layout")
  expect plan_of(tab) == small_plan
  add_boxes(tab, "D@530,150")
  move_piece(tab, "C@430,350")
  tab.click("Done")
  expect goal(tab) == without_b
  draw(tab, "C~B")
  tab.click(yes)
  tab.click("Set the goal")
  expect goal(tab) is none and on_floor(tab) == "pqABC" and tab.is_disabled("Undo")
}

test "the maker's game has no chalk, hint or loss, and is kept through a reload and other levels" {
  tab = open_layout_without_goal()
  tab.click("Set the goal")
  make_moves(tab, "q>C q>A B>A")
  tab.press("h")
  expect remark(tab) == "Nobody held C, so I swept up."
  expect tab.count(css(".chalk, .outline, .cross, .alarm, .hinted")) == 0
  expect tab.stored(:local, "scores") is none and tab.stored(:local, "unfinished") is none

  // The game's keys do nothing while its board is out of sight.
  tab.click("Back to the layout")
  tab.press(each("u", "shift+r"))
  tab.visit("/?level=cat")
  make_moves(tab, "A>T")
  tab.visit("/?level=draft&step=goal")
  tab.reload()
  expect on_floor(tab) == "pqAB"
  for _ in 0..2 { tab.click("Undo") }
  expect tab.attribute("Handle q", "aria-description") == "q points at C"
}

test "later moves leave the goal as it was declared" {
  tab = open_layout_without_goal()
  tab.click("Set the goal")
  make_moves(tab, "q>C A>C q>A")
  tab.click("Declare the goal")
  for label in ["Start over", yes] { tab.click(label) }
  expect goal(tab) == without_b and settled_heading(tab) == "Goal, with par 1"
}

fn lengths(tab: BrowserTab) -> List<Text> { tab.texts(css(".declared, .tally")) }

test "the declared solution's length is told apart from the floor's" {
  tab = open_game_with_goal()
  (before, declared) = (link_of(tab), "1 move in the declared solution")
  make_moves(tab, "q>C")
  expect lengths(tab) == ["2 moves if you declare now", declared] and link_of(tab) == before
  for label in ["Start over", yes] { tab.click(label) }
  for _ in 0..2 {
    expect lengths(tab) == ["0 moves if you declare now", declared] and link_of(tab) == before
    tab.reload()
  }

  tab.click("Back to the layout")
  expect lengths(tab) == ["3 of 10 boxes", declared]
}

test "on a phone, Undo doesn't come up where Set the goal was, and declaring moves no button" {
  tab = open_draft(small_draft("A>C", solution: ""), way: :touch)
  tab.resize(390, 844)
  onward = tab.bounding_box("Set the goal")
  tab.click("Set the goal")
  undo = tab.bounding_box("Undo")
  tab.click("Declare the goal")
  expect not undo.overlaps(onward) and tab.bounding_box("Undo") == undo
}

test "through any play, one length is the link's, and the other is what declaring puts there" {
  set_time_limit(2m)
  tab = open_draft(small_draft("", solution: ""))
  tab.click("Set the goal")
  var dice = random.new(u64(each(1, 2)))
  for _ in 0..40 {
    promised = tally(tab).cut(' ').0.to_int()
    match dice.below(6) {
      0 => tab.press("u")
      1 => tab.press("shift+r")
      2 => tab.click("Declare the goal")
      else => {
        game = solution.rehearse(small_board(), saved_draft(tab).moves) else panic("it's ready")
        choices = all_choices(game.floor, game.memory)
        if choices.is_empty() { continue }
        move = choices[dice.below(choices.size)]
        make_move(tab, move)
      }
    }

    if is_asking(tab) { tab.click(yes) }
    if goal(tab) is none {
      expect lengths(tab)[1..] == ["No goal is declared yet"]
      continue
    }

    linked = link.read(link_of(tab).cut('#').1 else "")?.solution.size else panic("it can be read")
    expect lengths(tab)[1..] == ["{linked.with_noun("move", "moves")} in the declared solution"]
    if remark(tab).starts_with("So that’s the goal.") { expect promised == linked }
  }
}

test "a new goal and its link don't wait for the par, and never show an earlier goal's" {
  tab = open_layout_without_goal()
  tab.click("Set the goal")
  make_moves(tab, "A>C")
  tab.click("Declare the goal")
  expect settled_heading(tab) == "Goal, with par 1"
  make_moves(tab, "q>C")
  for label in ["Declare the goal", yes] { tab.click(label) }
  expect goal(tab) == "p points at A, A.next points at C, q points at C"
    and tab.is_visible("Copy link")
  expect tab.texts(css(".goal h3")) == ["Goal, finding its par…"]
  expect settled_heading(tab) == "Goal, with par 2"
  tab.click("Back to the layout")
  expect tab.texts(css(".goal h3")) == ["Goal, with par 2"]
}

test "the maker's game follows a layout that another tab changes, and ends if that isn't ready" {
  (tab, other) = (open_layout_without_goal(), open_tab("/?level=draft"))
  tab.click("Set the goal")
  make_moves(tab, "A>C")
  draw(other, "C~B")
  other.click(yes)
  expect on_floor(tab) == "pqABC" and tab.count(css(".pointer")) == 5
  add_boxes(other, "X@620,150")
  expect tab.address() == "/?level=draft" and tab.texts(css(".stray")) == ["X"]
  tab.visit("/?level=draft&step=goal")
  expect tab.is_disabled("Set the goal")
}
