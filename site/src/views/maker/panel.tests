import test_tabs { BrowserTab, css, open_blank_tab, open_tab }
import ../../making/samples { small_draft }
import ../../steps { Way, on_floor, remark, tally }
import ./maker_steps {
  add_boxes, draw, move_piece, open_draft, open_layout_without_goal, plan_of, small_plan,
}

with test_tabs

test "a draft begins with just p and q, even if what was saved breaks a rule" {
  tab = open_blank_tab()
  tab.store(
    :local,
    "draft",
    each("[oops", `{"start":{"places":[{"node":"A","x":9999,"y":0}],"arrows":[]}}`),
  )
  tab.visit("/?level=draft")
  expect on_floor(tab) == "pq" and tally(tab) == "0 of 10 boxes"
  expect remark(tab) == "Handle p needs an arrow. Handle q needs an arrow."
}

test "a ring that nobody holds is marked and isn't swept, and a reload keeps it" {
  tab = open_layout_without_goal()
  expect plan_of(tab) == small_plan and tab.count(css(".drawn .arrow")) == 4
  add_boxes(tab, "X@620,150 Y@620,350")
  draw(tab, "X>Y>X")
  before = (plan_of(tab), tab.screen())
  tab.reload()
  expect (plan_of(tab), tab.screen()) == before
  expect tab.texts(css(".stray")) == ["X", "Y"] and remark(tab) == "No handle reaches X or Y yet."
  expect tab.is_disabled("Set the goal")
  draw(tab, "B:X")
  expect not tab.is_disabled("Set the goal")
  expect tab.count(css(".stray")) == 0 and remark(tab).starts_with("Every box is held")
  tab.click("Box X")
  tab.click("Remove box")
  expect plan_of(tab) == small_plan + ["Y (620 350) no handle reaches it"]
  expect tab.texts(css(".stray")) == ["Y"]
}

test "an edit that breaks a rule is refused with its reason, and changes nothing" {
  tab = open_layout_without_goal()
  draw(tab, "B~A")
  before = (plan_of(tab), tab.stored(:local, "draft"))
  for (verb, what, reason) in [
    ("draw", "B:C", "Box B already has two arrows, and can’t have a third."),
    ("draw", "C>C", "C can’t point at itself."),
    ("draw", "C>q", "An arrow has to point at a box, and q is a handle."),
    ("add", "A@620,150", "There’s already a box named A."),
    ("add", "D@530,150", "B and D would be too close. Their middles have to be 140 apart."),
    ("add", "D@750,150", "D has to stand wholly on the floor."),
    ("move", "C@680,350", "B.next wouldn’t reach C. An arrow only stretches so far."),
  ] {
    match verb {
      "draw" => draw(tab, what)
      "add" => add_boxes(tab, what)
      else => move_piece(tab, what)
    }

    expect remark(tab) == reason and (plan_of(tab), tab.stored(:local, "draft")) == before
    tab.press("escape")
  }
}

test "a box can be renamed, and an arrow removed and drawn again to a lit box" {
  tab = open_layout_without_goal()
  tab.click("Box B")
  tab.type("Name", "★")
  tab.click("Rename")
  tab.click("Remove ★.next")
  expect plan_of(tab)[2..]
    == ["A (250 250) A.next points at ★", "★ (430 150)", "C (430 350) no handle reaches it"]
  tab.click("Draw ★.left")
  expect tab.texts(css(".target")) == ["A", "C"]
    and remark(tab) == "Choose a box for ★.left to point at."
  tab.click("Box C")
  expect plan_of(tab)[3] == "★ (430 150) ★.left points at C"
}

// The browser reports an overflow in whole pixels, but cuts a number short for less than one. So
// this asks for room for a fourth digit, which also allows for a wider font.
fn expect_shows_whole(tab: BrowserTab, across: Int, down: Int) {
  for (field, number) in [("Across", across), ("Down", down)] {
    expect tab.value(field) == "{number}"
    tab.type(field, "{number}0")
    expect not tab.overflows_horizontally(field)
    tab.type(field, "{number}")
  }
}

test "both panels show a place whole" {
  tab = open_draft(small_draft("", solution: ""))
  for (wide, high) in [(390, 844), (1280, 600), (1280, 900), (1920, 1080)] {
    tab.resize(wide, high)
    expect_shows_whole(tab, 380, 250)
    tab.click("Box C")
    expect_shows_whole(tab, 430, 350)
    tab.click("Done")
  }
}

// The panel's width goes by the window's height too, since the board's does.
test "in any window, the panels have room for a place, and keep within the page" {
  set_time_limit(3m)
  tab = open_draft(small_draft("", solution: ""), way: each(Way.mouse, :touch))
  is_chosen = each(false, true)
  if is_chosen { tab.click("Box C") }
  for field in ["Across", "Down"] { tab.type(field, "8888") }
  for wide in [320, 360, 390, 480, 832, 833, 1024, 1280, 1440, 1920] {
    for high in [360, 600, 900, 1200] {
      tab.resize(wide, high)
      expect not tab.overflows_horizontally(css("html, .panel, .panel :is(label, input)"))
    }
  }
}

test "two tabs edit the one draft, even if one removes the box that the other is drawing from" {
  (one, other) = (open_layout_without_goal(), open_tab("/?level=draft"))
  one.click("Box C")
  one.click("Draw C.prev")
  other.click("Box C")
  other.click("Remove box")
  add_boxes(one, "X@620,150")
  expect on_floor(one) == "pqABX" and plan_of(other) == plan_of(one)
}
