// Arrows whose lanes run through a piece, as they can in a made level.
import random
import test_tabs { BrowserTab, css, open_tab, wait }
import vectors { vec2 }
import ../drawing/routes { Point, center, route }
import ../making/design { Design }
import ../making/samples { crossed, crossed_ring, designed }
import ../rules/attempt { Attempt }
import ../rules/reach { Node, is_handle }
import ../steps {
  Way, address_of, begin_drag, board, click_at, drag, expect_shows, in_hand, label_of, make_moves,
  open_for, tally,
}

with test_tabs

const middle_of_c: Point = vec2(380.0, 120.0)
const middle_of_d: Point = vec2(200.0, 200.0)

test "clicks or a drag from the middle of a box move its arrow, and not one that passes by" {
  set_time_limit(2m)
  way = each(Way.mouse, :touch)
  tab = open_for(way, address_of(crossed()), browser: "student")
  for (has_hint, is_drag) in [(true, false), (false, false), (true, true), (false, true)] {
    if has_hint { tab.click("Hint") }
    if is_drag {
      drag(tab, from: middle_of_c, to: middle_of_d, way)
    } else {
      click_at(tab, middle_of_c, way)
      click_at(tab, middle_of_d, way)
    }

    expect tally(tab) == "1 move par 1" and tab.count(css(".outcome .earned")) == 3
    tab.click("Undo")
  }
}

// An arrow's line is under the pointer just where it's drawn.
fn has_arrow_at(tab: BrowserTab, picture: Str, point: Point) -> Bool {
  tab.point_at(css(picture), point.x, point.y)
  tab.count(css(".arrow:hover")) > 0
}

test "no arrow lies over a letter, on the floor or in the goal's picture" {
  (tab, picture) = (open_tab(address_of(crossed())), each(".board", ".goal .diagram"))
  for y in 110..=136 by 2 { expect not has_arrow_at(tab, picture, vec2(380.0, F64(y))) }

  // The same arrow does show on its way there.
  expect any y in 70..120 { has_arrow_at(tab, picture, vec2(335.0, F64(y))) }
}

test "a box in a ring by a wall keeps its clicks, with the chalk on or off" {
  tab = open_tab(address_of(crossed_ring()))
  if each(false, true) { tab.click("Chalk the goal on the floor") }
  click_at(tab, middle_of_c)
  expect in_hand(tab) == "C.next"
}

// These take no pointer, so the browser can't be asked where they're drawn.
test "chalked arrows, a dragged one and those of a layout are cut just as the others are" {
  tab = open_tab(address_of(crossed_ring()))
  outline = css("#between-pieces-0 path")
  holes = tab.attribute(outline, "d")
  is_cut = "[clip-path='url(#between-pieces-0)'] > .shaft"
  begin_drag(tab, from: vec2(70.0, 100.0), to: middle_of_c)
  expect tab.count(css(".chalk {is_cut}")) == 2 and tab.count(css(".loose {is_cut}")) == 1
  tab.pointer_up()
  for label in ["Make a level", "Begin with a copy"] { tab.click(label) }
  expect tab.count(css(".drawn {is_cut}")) == 8 and tab.attribute(outline, "d") == holes
}

test "a swept box takes no clicks, and no arrow is cut where it stood once it has gone" {
  tab = open_tab(address_of(crossed()))
  make_moves(tab, "q>D")
  tab.point_at(board, middle_of_c.x, middle_of_c.y)
  expect tab.texts(css(".swept")) == ["C"] and tab.count(css(".swept:hover")) == 0
  wait(1s)
  expect any y in 105..120 { has_arrow_at(tab, ".board", vec2(380.0, F64(y))) }
}

type Wall = top | bottom | left | right

// A and B stand along a wall with four arrows between them. The piece in the middle is as near to
// those as the rules allow, and it makes the first move.
fn squeezed(wall: Wall, middle: Node, seed: u64) -> Design {
  var dice = random.new(seed)
  (half, away) = (100 + dice.below(21), 31 + dice.below(30))
  var depth = 0
  while half * half + depth * depth < 140 * 140 { depth += 1 }
  spots = [
    ('A', 110, away),
    ('B', 110 + 2 * half, away),
    (middle, 110 + half, away + depth),
    ('p', 110, away + depth + 130),
    (if middle == 'C' { 'q' } else { 'C' }, 110 + 2 * half, away + depth + 130),
  ].map(((node, along, out)) => match wall {
    :top => "{node}@{along},{out}"
    :bottom => "{node}@{along},{496 - out}"
    :left => "{node}@{out},{along}"
    :right => "{node}@{760 - out},{along}"
  })

  if middle == 'C' {
    designed(spots.join(" "), "p>A>B>A A~B~A q>C/B C:A", "C/A A>C")
  } else {
    designed(spots.join(" "), "p>A>B>A A~B~C q>C>B", "q>B B~A")
  }
}

// Points all over a piece as it's drawn, out to its edges and the side that shows below it.
fn points_on(node: Node, middle: Point) -> List<Point> {
  edge = if is_handle(node) { 17.0 } else { 26.0 }
  square = [-edge, 0.0, edge].flat_map(x => [-edge, 0.0, edge].map(y => vec2(x, y)))
  (square + [vec2(0.0, edge + 7.0)]).map(offset => middle + offset)
}

fn expect_keeps_its_face(tab: BrowserTab, attempt: Attempt, node: Node) {
  (floor, arrows) = (attempt.puzzle.floor, attempt.game.memory.arrows)
  tails = arrows.map(arrow => route(floor, arrow, arrows, attempt.missing()).tail)
  for point in points_on(node, center(floor, node)) {
    if tails.any(tail => (tail - point).length() < 13.0) { continue }
    tab.point_at(board, point.x, point.y)
    expect tab.count(css("[aria-label='{label_of(node)}']:hover")) == 1
  }
}

test "however a piece is crowded, it has all of its face but the tails, and hints can be followed" {
  set_time_limit(3m)
  (wall, middle) = (each(Wall.all), each('C', 'q'))
  design = squeezed(wall, middle, seed: u64(Int(wall) * 1000 + Int(middle)))
  made = design.to_level() else panic("the design keeps the rules")
  (tab, floor) = (open_tab(address_of(design)), made.puzzle.floor)
  var attempt = Attempt(made.puzzle)

  // These are the letter's middle and its corners. A handle's letter is smaller.
  spot = center(floor, middle)
  (half, foot) = if is_handle(middle) { (9.0, 12.0) } else { (14.0, 16.0) }
  for (x, y) in [(0.0, 0.0), (-half, -8.0), (half, -8.0), (-half, foot), (half, foot)] {
    expect not has_arrow_at(tab, ".goal .diagram", vec2(spot.x + x, spot.y + y))
  }

  for node in [middle, 'A', 'B'] { expect_keeps_its_face(tab, attempt, node) }
  while made.hint(attempt) is some(:try_move(move, _)) {
    tab.press("h")
    expect_keeps_its_face(tab, attempt, middle)
    for node in [move.owner, move.target] { click_at(tab, center(floor, node)) }

    expect attempt.play(move)
    expect_shows(tab, attempt.game)
  }

  expect attempt.is_won()
}
