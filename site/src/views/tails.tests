// The tails by which a player tells a box's arrows apart, and chooses one.
import test_tabs { BrowserTab, css, open_tab }
import vectors { vec2 }
import ../drawing/routes { Point }
import ../steps { make_moves, start_of, tally }
import ../words

with test_tabs

// In Light pruning, this leaves both of 5's arrows pointing at 8, and both of 8's at 5.
const four_lanes = `5/8 8\5 8/5`

fn open_level(id: Str, has_chalk: Bool) -> BrowserTab {
  tab = open_tab("/?level={id}")
  if not has_chalk { tab.click("Chalk the goal on the floor") }
  tab
}

// The numbers in an attribute of a part of an arrow on the floor.
fn numbers(tab: BrowserTab, name: Str, part: Str, attribute: Str) -> List<F64> {
  text = tab.attribute(css("[data-arrow='{name}'] {part}"), attribute) else panic("it isn't drawn")
  text.replace("(", " ").replace(")", " ").split(' ').list().filter_map(word => word.to_float())
}

data Tail { middle: Point, radius: F64 }

// The radius takes in the tail's outline.
fn tail_of(tab: BrowserTab, name: Str) -> Tail {
  at = numbers(tab, name, "[transform]", "transform")
  Tail { middle: vec2(at[0], at[1]), radius: numbers(tab, name, ".tail", "r")[0] + 1.0 }
}

test "four arrows between two boxes have tails that don't overlap" {
  tab = open_level("prune", has_chalk: each(true, false))
  make_moves(tab, four_lanes)
  tails = ["5.left", "5.right", "8.left", "8.right"].map(name => tail_of(tab, name))
  for at, one in tails {
    for other in tails[..at] {
      expect (one.middle - other.middle).length() >= one.radius + other.radius
    }
  }
}

test "no tail covers an arrow's point at the start of Pass the salt" {
  tab = open_level("salt", has_chalk: each(true, false))
  names = start_of("salt").memory.arrows.map(words.name)
  expect names.size == 8 and tally(tab) == "0 moves par 6"
  for head in names.map(name => numbers(tab, name, ".head", "d")) {
    for tail in names.map(name => tail_of(tab, name)) {
      expect (vec2(head[2], head[3]) - tail.middle).length() > tail.radius
    }
  }
}
