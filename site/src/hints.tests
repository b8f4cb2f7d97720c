// Following a hint as the janitor teaches, by a click where the arrow starts and one where it ends.
import random
import test_tabs { BrowserTab, css, open_tab }
import ./levels/course { levels }
import ./rules/moves { all_choices }
import ./rules/solver
import ./steps {
  Way, click_each, expect_shows, in_hand, label_of, make_move, make_moves, remark, start_of,
  take_in_hand, tally,
}
import ./words

with test_tabs

test "the first click on a hinted arrow's box keeps the arrow, the advice and the mark" {
  tab = open_tab("/")
  click_each(tab, ["Hint", "Box A"])
  expect remark(tab) == "Between us, I’d point A.next at T. You’re 1 move from the goal."
  expect tab.texts(css(".hinted")) == ["T"] and tally(tab) == "0 moves par 1"
  tab.click("Box T")
  expect remark(tab) == "Nobody held R, so I swept up. And that’s the goal. Spotless!"
  expect tally(tab) == "1 move par 1"
}

test "hints for both arrows of a box can be followed by clicking" {
  tab = open_tab("/?level=prune")
  click_each(tab, ["Hint", "Box 5", "Box 4"])
  expect tab.attribute("Box 5", "aria-description") == "5.left points at 4, 5.right points at 8"
  expect tab.texts(css(".swept")) == ["2", "1"]
  tab.click("Hint")
  expect remark(tab).starts_with("Between us, I’d point 5.right at 6.")
  click_each(tab, ["Box 5", "Box 6"])
  expect tally(tab) == "2 moves par 2" and tab.name_of(css(".outcome .stars")) == "3 of 3 stars"
}

test "a second click after a hint takes the box's other arrow, and the hint goes" {
  tab = open_tab("/?level=prune")
  click_each(tab, ["Hint", "Box 5", "Box 5"])
  expect remark(tab) == "You have 5.right in hand. Choose 2, 4 or 6 to point it at."
  expect tab.count(css(".hinted")) == 0 and tally(tab) == "0 moves par 2"
}

test "a second click after a hint puts an only arrow back" {
  tab = open_tab("/")
  click_each(tab, ["Hint", "Box A", "Box A"])
  expect tab.count(css(".in-hand, .hinted")) == 0
  tab.click("Box T")
  expect remark(tab) == "Box T has no arrow of its own to move." and tally(tab) == "0 moves par 1"
}

test "asking for the hint again makes the next click a first click" {
  tab = open_tab("/?level=prune")
  click_each(tab, ["Box 5", "Hint", "Box 5", "Hint", "Box 5", "Box 4"])
  expect tab.attribute("Box 5", "aria-description") == "5.left points at 4, 5.right points at 8"
  expect tab.texts(css(".swept")) == ["2", "1"] and tally(tab) == "1 move par 2"
}

test "on any level, whatever is in hand, the two clicks that a hint names make just its move" {
  set_time_limit(2m)
  at = each(0..levels.size)
  tab = open_tab("/?level={levels[at].id}")
  var attempt = start_of(levels[at].id), dice = random.new(u64(at))

  // A detour takes the hints off the path that they'd follow from the start.
  for _ in 0..3 {
    choices = all_choices(attempt.puzzle.floor, attempt.game.memory)
    move = choices[dice.below(choices.size)]
    expect attempt.play(move)
    if solver.hint(attempt) is some(:try_move(_, _)) {
      make_move(tab, move)
    } else {
      attempt.undo()
    }
  }

  while solver.hint(attempt) is some(:try_move(move, _)) {
    earlier =
      [attempt.game.memory.arrows, attempt.game.memory.arrows_from(move.owner), []][dice.below(3)]
    if not earlier.is_empty() { take_in_hand(tab, earlier[dice.below(earlier.size)]) }
    tab.press("h")
    expect remark(tab).starts_with("Between us, I’d point {words.name(move)} at {move.target}.")
    click_each(tab, [move.owner, move.target].map(label_of))
    expect attempt.play(move)
    expect_shows(tab, attempt.game)
  }

  expect attempt.is_won()
}

test "however the owner is clicked, only the first click since the hint was asked for keeps it" {
  set_time_limit(2m)
  (level, moves, owner, hinted, other) = each(
    ("prune", "", "Box 5", "5.left", some("5.right")),
    ("prune", "5/4", "Box 5", "5.right", some("5.left")),
    ("cat", "", "Box A", "A.next", none),
    ("carpet", "", "Handle q", "q", none),
  )
  tab = open_tab("/?level={level}")
  make_moves(tab, moves)
  for way in Way.all {
    for clicks in [1, 1, 0, 2, 3, 1] {
      tab.click("Hint")
      (advice, marked) = (remark(tab), tab.texts(css(".hinted")))
      expect marked.size == 1
      for click in 1..=clicks {
        click_each(tab, [owner], way)
        expect in_hand(tab) == if click == 2 { other } else { some(hinted) }
        expect (remark(tab) == advice) == (click == 1)
        expect tab.texts(css(".hinted")) == if click == 1 { marked } else { [] }
      }
    }
  }
}

test "a hint that has been put aside leaves no click to be ignored" {
  tab = open_tab("/")
  tab.click("Hint")
  tab.press(each("escape", "u", "shift+r"))
  tab.click("Box A")
  expect in_hand(tab) == "A.next"
  tab.click("Box A")
  expect in_hand(tab) is none
}

test "after a hint to undo, a click takes an arrow as usual" {
  tab = open_tab("/")
  make_moves(tab, "A>C")
  click_each(tab, ["Hint", "Box A"])
  expect remark(tab) == "No other box is near enough for A.next."
}
