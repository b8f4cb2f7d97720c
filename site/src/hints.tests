// Following a hint as the janitor teaches, by a click where the arrow starts and one where it ends.
import test_tabs { BrowserTab, css, open_tab }
import ./steps { remark, tally }

with test_tabs

fn click_each(tab: BrowserTab, labels: [Str]) {
  for label in labels { tab.click(label) }
}

test "the first click on a hinted arrow's box keeps the arrow, the advice and the mark" {
  tab = open_tab("/")
  click_each(tab, ["Hint", "Box A"])
  expect remark(tab) == "Between us, I’d point A.next at T. You’re 1 move from the goal."
  expect tab.texts(css(".hinted")) == ["T"] and tally(tab) == "0 moves par 1"
  tab.click("Box T")
  expect remark(tab) == "Nobody held R, so I swept up. And that’s the goal. Spotless!"
  expect tally(tab) == "1 move par 1"
}

test "hints for both arrows of a box can be followed by clicking" {
  tab = open_tab("/?level=prune")
  click_each(tab, ["Hint", "Box 5", "Box 4"])
  expect tab.attribute("Box 5", "aria-description") == "5.left points at 4, 5.right points at 8"
  expect tab.texts(css(".swept")) == ["2", "1"]
  tab.click("Hint")
  expect remark(tab).starts_with("Between us, I’d point 5.right at 6.")
  click_each(tab, ["Box 5", "Box 6"])
  expect tally(tab) == "2 moves par 2" and tab.name_of(css(".outcome .stars")) == "3 of 3 stars"
}

test "a second click after a hint takes the box's other arrow, and the hint goes" {
  tab = open_tab("/?level=prune")
  click_each(tab, ["Hint", "Box 5", "Box 5"])
  expect remark(tab) == "You have 5.right in hand. Choose 2, 4 or 6 to point it at."
  expect tab.count(css(".hinted")) == 0 and tally(tab) == "0 moves par 2"
}

test "a second click after a hint puts an only arrow back" {
  tab = open_tab("/")
  click_each(tab, ["Hint", "Box A", "Box A"])
  expect tab.count(css(".held, .hinted")) == 0
  tab.click("Box T")
  expect remark(tab) == "Box T has no arrow of its own to move." and tally(tab) == "0 moves par 1"
}

test "asking for the hint again makes the next click a first click" {
  tab = open_tab("/?level=prune")
  click_each(tab, ["Box 5", "Hint", "Box 5", "Hint", "Box 5", "Box 4"])
  expect tab.attribute("Box 5", "aria-description") == "5.left points at 4, 5.right points at 8"
  expect tab.texts(css(".swept")) == ["2", "1"] and tally(tab) == "1 move par 2"
}
