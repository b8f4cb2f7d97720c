// Playing with only a keyboard.
import random
import test_tabs { BrowserTab, css, open_tab }
import ./steps { label_of, make_moves, on_floor, remark, tab_to, tally }

with test_tabs

fn hold(tab: BrowserTab, key: Str, repeats: Int) {
  tab.key_down(key)
  for _ in 0..repeats { tab.key_repeat(key) }
  tab.key_up(key)
}

test "a slow press of Enter takes a box's first arrow, and keeps it" {
  tab = open_tab("/?level=prune")
  tab.focus("Box 5")
  hold(tab, "enter", repeats: 1)
  expect remark(tab).starts_with("You have 5.left in hand.")
}

test "a hint can be followed by the keyboard alone, with a slow press of Enter" {
  tab = open_tab("/?level=carpet")
  tab.press("h")
  expect remark(tab).starts_with("Between us, I’d point q at P.")
  tab_to(tab, "Handle q")
  hold(tab, "enter", repeats: each(1, 2))
  tab_to(tab, "Box P")
  tab.press("space")
  expect tab.attribute("Handle q", "aria-description") == "q points at P"
  expect tab.count(css(".swept")) == 0 and tally(tab) == "1 move par 2"
}

// After these moves in Light pruning, a hint has to search over 11,000 positions.
const far_from_the_goal = `p>2 5/6 8/7 6\9 8\5 q>8 5\4 2\3 4/1 2/5`

// A search for each repeat would take this far past its time limit.
test "holding H doesn't freeze the page" {
  set_time_limit(30s)
  tab = open_tab("/?level=prune")
  make_moves(tab, far_from_the_goal)
  hold(tab, "h", repeats: 150)
  expect remark(tab).ends_with("You’re 7 moves from the goal.")
}

// So would a search each time that it's asked for.
test "a hint isn't searched for again after the first click on its owner" {
  set_time_limit(45s)
  tab = open_tab("/?level=prune")
  make_moves(tab, far_from_the_goal)
  for _ in 0..100 {
    tab.press("h")
    tab.press_in(css(".piece[aria-pressed='true']"), "enter")
    expect remark(tab).ends_with("You’re 7 moves from the goal.")
  }
}

test "H that's still held down doesn't make a second click into a first" {
  tab = open_tab("/?level=prune")
  tab.key_down("h")
  for _ in 0..2 {
    tab.click("Box 5")
    tab.key_repeat("h")
  }

  tab.key_up("h")
  expect remark(tab).starts_with("You have 5.right in hand.")
}

// Undo is left out, since holding it goes back through the moves, as it does in an editor. Enter
// and Space are here twice, so that moves get made.
const keys: List<Text> = ["enter", "enter", "space", "space", "h", "escape", "r"]

fn strike(tab: BrowserTab, piece: Str, key: Str, repeats: Int) {
  tab.focus(piece)
  if key == "r" { tab.key_down("shift") }
  hold(tab, key, repeats)
  if key == "r" { tab.key_up("shift") }
}

test "however long each key is held, the game goes as it does with quick presses" {
  set_time_limit(2m)
  repeats = each(1, 2, 3)
  var dice = random.new(u64(repeats))
  (quick, slow) = (open_tab("/?level=prune"), open_tab("/?level=prune", browser: "slow"))
  for _ in 0..40 {
    nodes = on_floor(quick).chars.list()
    (piece, key) = (label_of(nodes[dice.below(nodes.size)]), keys[dice.below(keys.size)])
    strike(quick, piece, key, repeats: 0)
    strike(slow, piece, key, repeats)
    expect slow.screen() == quick.screen()
  }
}
