import test_tabs { css, open_tab }
import ./steps { click_each, in_hand, make_moves, on_floor, tally }

with test_tabs

test "the page opens on the first level, and shows its goal" {
  tab = open_tab("/")
  expect tab.texts(css("h2")) == ["Cart to cat"]
  expect tab.texts(css(".play .letter")) == ["p", "q", "C", "A", "R", "T"]
  expect tab.texts(css(".goal .letter")) == ["p", "q", "C", "A", "T"]
  expect tab.name_of(css(".goal .diagram"))
    == "p points at C, C.next points at A, A.next points at T, q points at C"
}

test "the README's example of playing goes as it says" {
  tab = open_tab("/?level=cat")
  click_each(tab, ["Box A", "Box T"])
  expect tab.texts(css(".outcome h3")) == ["Won in 1 move. Nobody can do it in fewer."]
  expect tab.count(css(".outcome .earned")) == 3
  expect tab.texts(css(".program")) == ["p.next.next = p.next.next.next # swept: R"]
}

test "the README's example of making a level goes as it says" {
  tab = open_tab("/?level=cat")
  click_each(tab, ["Make a level", "Begin with a copy", "Set the goal", "Box R", "Box A"])
  expect tab.texts(css(".swept")) == ["T"]
  tab.click("Declare the goal")
  tab.type("Title", "Car")
  click_each(tab, ["Copy link", "Try it"])
  expect tab.texts(css("h2")) == ["Car"] and tally(tab) == "0 moves par 1"
  expect tab.copied()?.ends_with(tab.address()) == true
}

test "the game's keys rest while the help is open, and work again afterward" {
  tab = open_tab("/")
  make_moves(tab, "A>C")
  tab.click("Help")
  expect tab.has_text(css("dialog"), "Put the arrow back")
  tab.press("u")
  tab.click("Close")
  expect on_floor(tab) == "pqCA"
  tab.press("u")
  expect on_floor(tab) == "pqCART"
}

test "Escape closes each dialog, and leaves the arrow in hand" {
  tab = open_tab("/?level=rats")
  tab.click("Box S")
  for label in ["Help", "Levels", "Make a level"] {
    tab.click(label)
    expect tab.count(css("dialog")) == 1
    tab.press("escape")
    expect tab.count(css("dialog")) == 0 and in_hand(tab) == "S.next"
  }
}

test "the page fits a small phone" {
  tab = open_tab("/?level=friend")
  tab.resize(340, 700)
  make_moves(tab, "D>N")
  expect not tab.overflows_horizontally(css("html"))
  tab.click("Levels")
  expect not tab.overflows_horizontally(css("dialog"))
}

test "a phone on its side can be scrolled past the board, by a thumb near the edge" {
  tab = open_tab("/")
  tab.resize(800, 360)
  page = css(".page")
  for _ in 0..4 {
    if tab.bounding_box("Undo").y < 300.0 { break }
    scrolled = -tab.bounding_box(page).y
    tab.finger_down(page, 760.0, scrolled + 320.0)
    tab.finger_move(page, 760.0, scrolled + 80.0)
    tab.finger_up()
  }

  expect tab.bounding_box("Undo").y < 300.0
}

// A swipe on the board doesn't scroll the page, since it may be a drag.
test "in any window, the board leaves room for a finger to scroll by" {
  set_time_limit(2m)
  finger = 44.0
  tab = open_tab("/")
  for width in [320, 390, 480, 568, 667, 768, 832, 833, 932, 1280] {
    for height in [240, 320, 390, 480, 600, 700, 1024] {
      tab.resize(width, height)
      board = tab.bounding_box(css(".board"))
      beside = max(board.x, F64(width) - board.x - board.width)
      expect beside >= finger or F64(height) - board.height >= finger
    }
  }
}

test "random use never breaks the page" {
  set_time_limit(120s)
  open_tab("/?level=prune").run_random_steps(60)
}
