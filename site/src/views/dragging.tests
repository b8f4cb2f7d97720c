import test_tabs { BrowserTab, css, open_tab }
import vectors { vec2 }
import ../drawing/routes { route }
import ../rules/game { Game }
import ../rules/reach { handles }
import ../steps {
  begin_drag, board, click_at, drag, in_hand, make_moves, on_floor, remark, start_of, take_in_hand,
  tally,
}
import ../words

with test_tabs

// In the first level, C is at (240, 280), A at (420, 320), R at (530, 150) and T at (640, 320).
test "an arrow can be dragged by its box or by its shaft" {
  tab = open_tab("/")
  begin_drag(tab, from: each(vec2(420.0, 320.0), vec2(475.0, 235.0)), to: vec2(250.0, 300.0))
  expect tab.count(css(".loose")) == 1 and tab.texts(css(".aimed-at")) == ["C"]
  tab.pointer_up()
  expect on_floor(tab) == "pqCA" and tab.count(css(".in-hand, .loose")) == 0
}

test "an arrow that's dropped on bare floor, or off the board, goes back" {
  tab = open_tab("/")
  drag(tab, from: vec2(420.0, 320.0), to: each(vec2(420.0, 450.0), vec2(900.0, 320.0)))
  expect tally(tab) == "0 moves par 1" and tab.count(css(".in-hand, .loose")) == 0
  tab.click("Box A")
  expect tab.count(css(".in-hand")) == 1
}

test "a click or a drag on bare floor puts the arrow back, and a drag back to its box keeps it" {
  (tab, box, bare) = (open_tab("/"), vec2(420.0, 320.0), vec2(420.0, 460.0))
  for to in [bare, vec2(520.0, 460.0)] {
    tab.click("Box A")
    expect in_hand(tab) == "A.next"
    drag(tab, from: bare, to)
    expect in_hand(tab) is none
  }

  begin_drag(tab, from: box, to: bare)
  tab.point_at(board, box.x, box.y)
  tab.pointer_up()
  expect remark(tab) == "You have A.next in hand. Choose C or T to point it at."
  expect tally(tab) == "0 moves par 1"
}

test "an arrow lands on a box from 55 away, and not from 61" {
  tab = open_tab("/")
  drag(tab, from: vec2(420.0, 320.0), to: vec2(640.0, 381.0))
  expect in_hand(tab) is none and tally(tab) == "0 moves par 1"
  drag(tab, from: vec2(420.0, 320.0), to: vec2(640.0, 375.0))
  expect tally(tab) == "1 move par 1" and tab.count(css(".outcome .earned")) == 3
}

test "a drop on a distant box is refused" {
  tab = open_tab("/")
  drag(tab, from: vec2(240.0, 280.0), to: vec2(640.0, 320.0))
  expect remark(tab).starts_with("Box T is too far from C.") and on_floor(tab) == "pqCART"
}

test "Escape calls off a drag" {
  tab = open_tab("/")
  begin_drag(tab, from: vec2(420.0, 320.0), to: vec2(640.0, 320.0))
  tab.press("escape")
  tab.pointer_up()
  expect on_floor(tab) == "pqCART" and tab.count(css(".in-hand, .loose")) == 0
}

test "a finger drags too, unless it's interrupted" {
  tab = open_tab("/")
  for is_interrupted in [true, false] {
    begin_drag(tab, from: vec2(420.0, 320.0), to: vec2(640.0, 320.0), way: :touch)
    if is_interrupted { tab.cancel_touch() } else { tab.finger_up() }
    expect on_floor(tab) == (if is_interrupted { "pqCART" } else { "pqCAT" })
    expect tab.count(css(".in-hand, .loose")) == 0
  }
}

test "a second finger calls off the drag of an arrow" {
  tab = open_tab("/")
  begin_drag(tab, from: vec2(420.0, 320.0), to: vec2(640.0, 320.0), way: :touch)
  expect tab.texts(css(".aimed-at")) == ["T"]
  tab.finger_down(board, 240.0, 280.0, finger: 2)
  for finger in [1, 2] { tab.finger_up(finger) }
  expect on_floor(tab) == "pqCART" and tally(tab) == "0 moves par 1"
}

test "the mouse's click counts while a finger drags, and ends that drag" {
  tab = open_tab("/")
  begin_drag(tab, from: vec2(100.0, 170.0), to: vec2(100.0, 170.0))
  begin_drag(tab, from: vec2(420.0, 320.0), to: vec2(640.0, 320.0), way: :touch)
  expect in_hand(tab) == "A.next"
  tab.pointer_up()
  tab.finger_up()
  expect in_hand(tab) == "p" and tally(tab) == "0 moves par 1"
}

test "a drag from a box with two arrows takes the one on that side" {
  tab = open_tab("/?level=prune")
  (x, name) = each((368.0, "5.left"), (392.0, "5.right"))
  begin_drag(tab, from: vec2(x, 95.0), to: vec2(380.0, 220.0))
  expect tab.attribute(css(".in-hand"), "data-arrow") == name
}

test "with an arrow in hand, a click on another arrow's tail chooses the box under it" {
  tab = open_tab("/")
  tab.click("Box A")
  click_at(tab, vec2(268.0, 286.0))
  expect on_floor(tab) == "pqCA"
}

test "a won level takes no drag" {
  tab = open_tab("/")
  make_moves(tab, "A>T")
  drag(tab, from: vec2(420.0, 320.0), to: vec2(240.0, 280.0))
  expect on_floor(tab) == "pqCAT" and tally(tab) == "1 move par 1"
}

test "a hint can be followed by dragging from the middle of its box" {
  tab = open_tab("/?level=prune")
  make_moves(tab, "5/4")
  tab.click("Hint")
  expect remark(tab).starts_with("Between us, I’d point 5.right at 6.")
  tab.drag("Box 5", "Box 6")
  expect tab.attribute("Box 5", "aria-description") == "5.left points at 4, 5.right points at 6"
}

test "a drag from a box that has no arrow isn't a click on it" {
  tab = open_tab("/")
  tab.click("Box A")
  drag(tab, from: vec2(640.0, 320.0), to: vec2(640.0, 450.0))
  expect on_floor(tab) == "pqCART" and tally(tab) == "0 moves par 1"
}

// Drags from a point to a box that the node's arrows can reach, and gives the arrows that were
// moved, as they were before. Then it takes the move back.
fn moved_by_drag(tab: BrowserTab, game: Game, node: Node, from: Point) -> List<Arrow> {
  own = game.memory.arrows_from(node)
  box = game.memory.boxes.first_where(
    other => other != node and own.all(arrow => game.targets(arrow).has(other))
  ) else panic("the node's arrows have nowhere to go")
  drag(tab, from, to: center(game.floor, box))

  moved = game.memory.arrows
    .filter(arrow => tab.count(css("[data-arrow='{words.name(arrow)}']")) == 1)
    .filter(arrow => tab.count(css("[aria-description*='{words.statement(arrow)}']")) == 0)
  tab.press("u")
  moved
}

// Its boxes have two arrows, one or none.
const tree = start_of("prune").game

test "whatever is in hand, a drag from an arrow's tail moves that arrow" {
  set_time_limit(2m)
  tab = open_tab("/?level=prune")
  arrow = each(tree.memory.arrows)
  tail = route(tree.floor, arrow, tree.memory.arrows, start_of("prune").missing()).tail
  for taken in tree.memory.arrows.filter(
    other => other.owner == arrow.owner or other.owner == 'p'
  ) {
    take_in_hand(tab, taken)

    // This is on the half of the tail that lies over its box.
    from = tail.mix(center(tree.floor, arrow.owner), 0.15)
    expect moved_by_drag(tab, tree, arrow.owner, from) == [arrow]
  }
}

test "a drag from a node moves one of its own arrows, and the one in hand if that's its own" {
  set_time_limit(2m)
  tab = open_tab("/?level=prune")
  node = each(handles + tree.memory.boxes)
  own = tree.memory.arrows_from(node)
  outsider = tree.memory.arrows.first_where(arrow => tree.targets(arrow).has(node))
  for taken in tree.memory.arrows.filter(arrow => own.has(arrow) or arrow == outsider) {
    take_in_hand(tab, taken)
    moved = moved_by_drag(tab, tree, node, center(tree.floor, node))
    expect moved.size == min(1, own.size) and moved.all(arrow => own.has(arrow))
    if own.has(taken) { expect moved == [taken] }
  }
}
