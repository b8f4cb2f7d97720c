// Playing with only a keyboard.
import test_tabs { BrowserTab, css, open_tab }
import ./steps { label_of, make_moves, on_floor, remark }

with test_tabs

fn hold(tab: BrowserTab, key: Str, repeats: Int) {
  tab.key_down(key)
  for _ in 0..repeats { tab.key_repeat(key) }
  tab.key_up(key)
}

test "a slow press of Enter takes a box's first arrow, and keeps it" {
  tab = open_tab("/?level=prune")
  tab.focus("Box 5")
  hold(tab, "enter", repeats: 1)
  expect remark(tab).starts_with("You have 5.left in hand.")
}

// After these moves in Light pruning, a hint has to search over 11,000 positions.
const far_from_the_goal = `p>2 5/6 8/7 6\9 8\5 q>8 5\4 2\3 4/1 2/5`

// A search for each repeat would take this far past its time limit.
test "holding H doesn't freeze the page" {
  set_time_limit(30s)
  tab = open_tab("/?level=prune")
  make_moves(tab, far_from_the_goal)
  hold(tab, "h", repeats: 150)
  expect remark(tab).ends_with("You’re 7 moves from the goal.")
}

// Undo is left out, since holding it goes back through the moves, as it does in an editor.
type Stroke = enter(piece: u8) | space(piece: u8) | hint | put_down | start_over
type Strokes = List<Stroke> where it.size <= 8

fn strike(tab: BrowserTab, stroke: Stroke, repeats: Int) {
  if stroke is :enter(pick) | :space(pick) {
    nodes = on_floor(tab).chars.list()
    tab.focus(label_of(nodes[Int(pick) % nodes.size]))
  }

  key = match stroke {
    :enter(_) => "enter"
    :space(_) => "space"
    :hint => "h"
    :put_down => "escape"
    :start_over => "r"
  }

  if stroke is :start_over { tab.key_down("shift") }
  hold(tab, key, repeats)
  if stroke is :start_over { tab.key_up("shift") }
}

test "however long each key is held, the game goes as it does with quick presses" (
  strokes: Strokes,
  slowness: u8,
) {
  set_time_limit(2m)
  (quick, slow) = (open_tab("/?level=prune"), open_tab("/?level=prune", browser: "slow"))
  for stroke in strokes {
    strike(quick, stroke, repeats: 0)
    strike(slow, stroke, repeats: 1 + Int(slowness) % 3)
    expect slow.screen() == quick.screen()
  }
}
