// What a maker keeps when they move or rename a piece.
import test_tabs { BrowserTab, css, open_tab }
import vectors { vec2 }
import ../../making/samples { designed }
import ../../steps { address_of, drag, make_moves, on_floor, remark, tally }
import ./maker_steps {
  draw, goal, link_of, move_piece, open_copy, open_game_with_goal, open_layout_with_goal,
  open_layout_without_goal, plan_of, settled_heading, small_plan, yes,
}

with test_tabs

fn rename(tab: BrowserTab, box: Str, name: Str) {
  tab.click("Box {box}")
  tab.type("Name", name)
  tab.click("Rename")
  tab.click("Done")
}

fn arrows_of(tab: BrowserTab, labels: [Text]) -> List<Text> {
  labels.filter_map(label => tab.attribute(label, "aria-description"))
}

fn is_at(tab: BrowserTab, label: Str, x: Int, y: Int) -> Bool {
  tab.count(css(".placed[style*='translate({x}px, {y}px)'] [aria-label='{label}']")) == 1
}

test "a drag and the panel keep the solution, and the link has the new places" {
  tab = open_layout_without_goal()
  tab.click("Set the goal")
  make_moves(tab, "q>C A>C q>A")
  tab.click("Declare the goal")
  tab.click("Back to the layout")
  drag(tab, from: vec2(430.0, 150.0), to: vec2(450.0, 130.0))
  move_piece(tab, "p@80,200")
  player = open_tab(link_of(tab), browser: "student")
  expect is_at(player, "Box B", 450, 130) and is_at(player, "Handle p", 80, 200)
  expect tally(player) == "0 moves par 1"
  make_moves(player, "A>C")
  expect player.count(css(".outcome .earned")) == 3
  tab.click("Set the goal")
  expect tally(tab) == "3 moves if you declare now"
}

test "the goal's picture follows the arrow keys, and Undo still works after a reload" {
  tab = open_layout_with_goal()
  for _ in 0..2 { tab.press_in("Box C", "right") }
  expect tab.texts(css(".goal [transform='translate(450 350)']")) == ["C"]
  tab.reload()
  tab.click("Set the goal")
  expect tally(tab) == "1 move if you declare now" and tab.texts(css(".swept")) == ["B"]
  tab.click("Undo")
  expect arrows_of(tab, ["Box A", "Box B"]) == ["A.next points at B", "B.next points at C"]
}

test "a renamed box has its new name in the goal, the link and the maker's game" {
  tab = open_layout_with_goal()
  rename(tab, "C", "★")
  rename(tab, "B", "C")
  expect goal(tab) == "p points at A, A.next points at ★, q points at A"
  player = open_tab(link_of(tab), browser: "student")
  player.click("Hint")
  expect remark(player).starts_with("Between us, I’d point A.next at ★.")
  make_moves(player, "A>★")
  expect player.count(css(".outcome .earned")) == 3
  expect player.texts(css(".program")) == ["p.next = p.next.next # swept: C"]
  tab.click("Set the goal")
  expect on_floor(tab) == "pqA★" and tab.texts(css(".swept")) == ["C"]
  tab.click("Undo")
  expect arrows_of(tab, ["Box A", "Box C"]) == ["A.next points at C", "C.next points at ★"]
}

test "a refused edit leaves the link as it was, and a new arrow discards it with the moves" {
  tab = open_layout_with_goal()
  before = (link_of(tab), tab.stored(:local, "draft"))
  move_piece(tab, "C@430,250")
  expect remark(tab) == "B and C would be too close. Their middles have to be 140 apart."
  tab.type("Name", "A")
  tab.click("Rename")
  expect remark(tab) == "There’s already a box named A."
  expect (link_of(tab), tab.stored(:local, "draft")) == before
  tab.click("Done")
  draw(tab, "C~B")
  tab.click(yes)
  expect goal(tab) is none and not tab.is_visible("Copy link")
  tab.click("Set the goal")
  expect tally(tab) == "0 moves if you declare now" and tab.is_disabled("Undo")
}

test "the maker's game goes on in one tab while another moves and renames its pieces" {
  (tab, other) = (open_game_with_goal(), open_tab("/?level=draft"))
  tab.click("Handle q")
  rename(other, "C", "★")
  make_moves(tab, "q>★")
  move_piece(other, "★@450,350")
  expect is_at(tab, "Box ★", 450, 350) and tally(tab) == "2 moves if you declare now"
  for label in ["Declare the goal", yes] { tab.click(label) }
  expect goal(other) == "p points at A, A.next points at ★, q points at ★"
}

test "moves that were made before a goal is declared are kept, and so are those after it" {
  tab = open_layout_without_goal()
  tab.click("Set the goal")
  make_moves(tab, "q>C")
  tab.click("Back to the layout")
  move_piece(tab, "q@270,440")
  tab.click("Set the goal")
  expect arrows_of(tab, ["Handle q"]) == ["q points at C"] and not tab.is_visible("Copy link")
  make_moves(tab, "A>C")
  tab.click("Declare the goal")
  make_moves(tab, "q>A")
  tab.click("Back to the layout")
  move_piece(tab, "C@450,350")
  expect goal(tab) == "p points at A, A.next points at C, q points at C"
  expect settled_heading(tab) == "Goal, with par 2" and tab.is_visible("Copy link")
  tab.click("Set the goal")
  expect arrows_of(tab, ["Handle q"]) == ["q points at A"] and is_at(tab, "Handle q", 270, 440)
  for _ in 0..3 { tab.click("Undo") }
  expect tab.is_disabled("Undo")
  expect arrows_of(tab, ["Handle q", "Box A", "Box B"])
    == ["q points at A", "A.next points at B", "B.next points at C"]
}

test "a piece can't go where a move wouldn't reach, until that move is given up" {
  tab = open_layout_without_goal()
  tab.click("Set the goal")
  make_moves(tab, "q>C")
  tab.click("Declare the goal")
  make_moves(tab, "B>A B>C A>C")
  tab.click("Back to the layout")
  before = (link_of(tab), tab.stored(:local, "draft"))
  for (to, reason) in [
    (
      "q@150,420",
      "Your solution points q at C, and that wouldn’t reach. Declare a goal without that move first.",
    ),
    (
      "C@470,370",
      "One of your moves points A.next at C, and that wouldn’t reach. Undo that move first.",
    ),
  ] {
    move_piece(tab, to)
    expect remark(tab) == reason and plan_of(tab) == small_plan
    expect (link_of(tab), tab.stored(:local, "draft")) == before
  }

  tab.click("Set the goal")
  tab.click("Undo")
  tab.click("Back to the layout")
  move_piece(tab, "C@470,370")
  expect plan_of(tab)[4] == "C (470 370)" and tab.is_visible("Copy link")
}

test "a moved piece gives the level results of its own, and moving it back finds the old ones" {
  tab = open_layout_with_goal()
  first = link_of(tab)
  tab.click("Try it")
  make_moves(tab, "A>C")
  tab.visit("/?level=draft")
  move_piece(tab, "B@450,130")
  tab.click("Try it")
  expect tab.texts(css(".brief .eyebrow")) == ["A made level"] and is_at(tab, "Box B", 450, 130)
  tab.visit(first)
  expect tab.texts(css(".brief .eyebrow")) == ["A made level · best 1"]
    and is_at(tab, "Box B", 430, 150)
  tab.visit("/?level=draft")
  move_piece(tab, "B@430,150")
  tab.click("Try it")
  expect tab.texts(css(".brief .eyebrow")) == ["A made level · best 1"]
}

test "the warning names just the edits that discard, and shows while there's something to lose" {
  tab = open_layout_with_goal()
  move_piece(tab, "C@450,350")
  expect tab.texts(css(".warning")) == [
    "Adding or removing a box, or drawing or removing an arrow, discards your moves and the goal.",
  ]
  for label in ["Remove box", yes] { tab.click(label) }
  expect tab.count(css(".warning")) == 0
}

// The goal swaps A's children. X is swept anyway, so it can hold B for nothing, once it's near.
test "par follows a piece that opens a shorter way, and closes it again" {
  spots = "p@300,430 q@550,100 X@220,260 A@400,250 B@400,100 C@550,250"
  solution = `q>B A/C A\B q>A p>A`
  tab = open_copy(address_of(designed(spots, `p>X>A/B A\C q>A`, solution)))
  tab.click("Set the goal")
  make_moves(tab, solution)
  tab.click("Declare the goal")
  tab.click("Back to the layout")
  expect settled_heading(tab) == "Goal, with par 5"
  for (key, par) in [("right", 4), ("left", 5)] {
    tab.press_in("Box X", key)
    expect settled_heading(tab) == "Goal, with par {par}"
    expect tally(open_tab(link_of(tab), browser: "student")) == "0 moves par {par}"
  }
}

test "a box in a roomy level keeps up with the keys, and only the par comes later" {
  set_time_limit(3m)
  tab = open_copy("/?level=prune")
  draw(tab, "3~4 7~6")
  tab.click("Set the goal")
  make_moves(tab, `2/3 5/4 5\6`)
  tab.click("Declare the goal")
  tab.click("Back to the layout")
  rename(tab, "2", "Z")
  for press in 0..21 {
    (key, x) = if press % 2 == 0 { ("right", 690) } else { ("left", 680) }
    tab.press_in("Box 9", key)
    expect tab.attribute("Box 9", "transform") == "translate({x} 340)"
    expect tab.texts(css(".goal h3")) == ["Goal, finding its par…"] and tab.is_visible("Copy link")
  }

  expect settled_heading(tab) == "Goal, with maker’s par 3"
  tab.click("Try it")
  expect tally(tab) == "0 moves maker’s par 3" and is_at(tab, "Box 9", 690, 340)
  tab.click("Hint")
  expect remark(tab) == "Between us, I’d point Z.left at 3. The maker’s way, 3 moves remain."
}
