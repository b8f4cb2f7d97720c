// The tails by which a player tells a box's arrows apart, and chooses one.
import test_tabs { BrowserTab, css, open_tab }
import vectors { vec2 }
import ../drawing/routes { Point, center, route }
import ../levels/course { levels }
import ../rules/attempt { Attempt, resume }
import ../rules/game { Game, replay }
import ../rules/model
import ../rules/reach { Arrow, Node }
import ../rules/solver
import ../steps {
  begin_drag, board, click_at, click_each, expect_shows, in_hand, make_move, make_moves, open_for,
  remark, start_of, take_in_hand, tally,
}
import ../words

with test_tabs

// In Light pruning, this leaves both of 5's arrows pointing at 8, and both of 8's at 5.
const four_lanes = `5/8 8\5 8/5`

fn open_level(id: Str, has_chalk: Bool) -> BrowserTab {
  tab = open_tab("/?level={id}")
  if not has_chalk { tab.click("Chalk the goal on the floor") }
  tab
}

fn numbers(tab: BrowserTab, selector: Str, attribute: Str) -> List<F64> {
  text = tab.attribute(css(selector), attribute) else panic("it isn't drawn")
  text.replace("(", " ").replace(")", " ").split(' ').list().filter_map(word => word.to_float())
}

data Tail { middle: Point, radius: F64 }

// The radius takes in the tail's outline.
fn tail_in(tab: BrowserTab, selector: Str) -> Tail {
  at = numbers(tab, "{selector} [transform]", "transform")
  Tail { middle: vec2(at[0], at[1]), radius: numbers(tab, "{selector} .tail", "r")[0] + 1.0 }
}

fn tail_of(tab: BrowserTab, name: Str) -> Tail { tail_in(tab, "[data-arrow='{name}']") }

fn point_of(tab: BrowserTab, name: Str) -> Point {
  corners = numbers(tab, "[data-arrow='{name}'] .head", "d")
  vec2(corners[2], corners[3])
}

test "four arrows between two boxes have tails that don't overlap" {
  tab = open_level("prune", has_chalk: each(true, false))
  make_moves(tab, four_lanes)
  tails = ["5.left", "5.right", "8.left", "8.right"].map(name => tail_of(tab, name))
  for at, one in tails {
    for other in tails[..at] {
      expect (one.middle - other.middle).length() >= one.radius + other.radius
    }
  }
}

test "no tail covers an arrow's point at the start of Pass the salt" {
  tab = open_level("salt", has_chalk: each(true, false))
  names = start_of("salt").game.memory.arrows.map(words.name)
  expect names.size == 8 and tally(tab) == "0 moves par 6"
  for point in names.map(name => point_of(tab, name)) {
    for tail in names.map(name => tail_of(tab, name)) {
      expect (point - tail.middle).length() > tail.radius
    }
  }
}

// The arrow that's uppermost at a point.
fn arrow_at(tab: BrowserTab, point: Point) -> Text? {
  tab.point_at(board, point.x, point.y)
  tab.attribute(css(".pointer:hover"), "data-arrow")
}

test "an arrowhead that meets a tail doesn't lie over its letter" {
  tab = open_tab("/?level=mirror")
  make_moves(tab, `2/6 2\4 6/2 6\2`)
  (point, tail) = (point_of(tab, "6.right"), tail_of(tab, "2.right"))
  expect (point - tail.middle).length() < tail.radius
  expect arrow_at(tab, point) == "2.right"
}

test "an arrow that's dragged the way that its box's other one goes doesn't cover that tail" {
  tab = open_tab("/?level=prune")
  (left, right) = (tail_of(tab, "5.left"), tail_of(tab, "5.right"))
  begin_drag(tab, from: left.middle, to: vec2(560.0, 200.0))
  dragged = tail_in(tab, ".loose")
  expect (dragged.middle - right.middle).length() >= dragged.radius + right.radius
}

// The levels in which a box has two arrows.
const forked: List<Text> = levels
  .filter(
    level => level.puzzle.start.boxes.any(box => level.puzzle.start.arrows_from(box).size > 1)
  )
  .map(level => level.id)

// Of the level's first 3,000 positions, this plays to the one where a point comes nearest to the
// tail of an arrow that's drawn before it. It gives that tail's owner too.
fn crowd(tab: BrowserTab, id: Str) -> (Game, Node) {
  puzzle = start_of(id).puzzle
  var least = 100.0, found = (Attempt(puzzle).game, 'p')
  plays = model.explore(puzzle).paths.values()
  for moves in plays[..min(plays.size, 3_000)] {
    attempt = resume(puzzle, moves)
    arrows = attempt.game.memory.arrows
    lines = arrows.map(arrow => route(puzzle.floor, arrow, arrows, attempt.missing()))
    for at, arrow in arrows {
      for later in lines[at..] {
        gap = (later.tip - lines[at].tail).length()
        if gap < least and not attempt.is_won() {
          least = gap
          found = (attempt.game, arrow.owner)
        }
      }
    }
  }

  for move in found.0.moves_made() { make_move(tab, move) }

  found
}

fn ring_around(middle: Point, radius: F64, count: Int) -> List<Point> {
  List.filled_by(count, at => {
    angle = 6.283 * F64(at) / F64(count)
    middle + vec2(angle.cos(), angle.sin()) * radius
  })
}

// Its middle, and some points just inside its outline.
fn Tail.points(self, count: Int) -> List<Point> {
  [@middle] + ring_around(@middle, @radius - 2.0, count)
}

test "however crowded a box is, nothing lies over any part of its tails" {
  set_time_limit(2m)
  id = each(forked)
  tab = open_tab("/?level={id}")
  (game, box) = crowd(tab, id)
  for _ in 0..2 {
    for name in game.memory.arrows_from(box).map(words.name) {
      for point in tail_of(tab, name).points(8) { expect arrow_at(tab, point) == name }
    }

    tab.click("Chalk the goal on the floor")
  }
}

test "wherever an arrow is dragged, its tail keeps off its box's other one" {
  set_time_limit(2m)
  (id, box) = each(("prune", '5'), ("salt", 'L'))
  (tab, game) = (open_tab("/?level={id}"), start_of(id).game)
  tails = game.memory.arrows_from(box).map(arrow => tail_of(tab, words.name(arrow)))
  tab.point_at(board, tails[0].middle.x, tails[0].middle.y)
  tab.pointer_down()
  for point in ring_around(center(game.floor, box), 90.0, 24) {
    tab.point_at(board, point.x, point.y)
    dragged = tail_in(tab, ".loose")
    expect (dragged.middle - tails[1].middle).length() >= dragged.radius + tails[1].radius
  }
}

test "a click on each of four crowded tails in turn takes that tail's arrow" {
  tab = open_level("prune", has_chalk: each(true, false))
  make_moves(tab, four_lanes)
  for name in ["5.left", "5.right", "8.left", "8.right", "5.left"] {
    click_at(tab, tail_of(tab, name).middle)
    expect in_hand(tab) == name and tally(tab) == "3 moves par 2"
  }
}

test "a click on a hinted arrow's tail is the first click on where it starts" {
  tab = open_tab("/?level=prune")
  for point in tail_of(tab, "5.left").points(4) {
    tab.click("Hint")
    click_at(tab, point)
    expect remark(tab).starts_with("Between us, I’d point 5.left at 4.")
  }

  (box, answer) = each(("Box 4", "Nobody held 2 or 1,"), ("Box 5", "You have 5.right in hand."))
  tab.click(box)
  expect remark(tab).starts_with(answer)
}

// Its middle, and its inner and outer edges.
fn Tail.across(self, from: Point) -> (Point, Point, Point) {
  outward = (@middle - from).normalize_or_zero() * (@radius - 2.0)
  (@middle, @middle - outward, @middle + outward)
}

test "whatever is in hand, a click or a drag on a tail takes its arrow, but a lit box keeps its face" {
  set_time_limit(3m)
  (id, box) = each(("prune", '8'), ("salt", 'L'), ("cat", 'q'))
  (tab, game) = (open_tab("/?level={id}"), start_of(id).game)
  own = game.memory.arrows_from(box)
  name = words.name(each(own))
  (middle, inner, outer) = tail_of(tab, name).across(center(game.floor, box))
  outsiders = [true, false].filter_map(
    is_lit => game.memory.arrows.first_where(
      arrow => arrow.owner != box and game.targets(arrow).has(box) == is_lit
    )
  )
  for taken in own + outsiders {
    for point in [middle, inner, outer] {
      take_in_hand(tab, taken)
      begin_drag(tab, from: point, to: vec2(20.0, 480.0))
      expect in_hand(tab) == name
      tab.pointer_up()

      take_in_hand(tab, taken)
      click_at(tab, point)
      if point == inner and game.targets(taken).has(box) {
        expect_shows(tab, replay(game.floor, game.start, [Arrow { ..taken, target: box }]))
      } else {
        expect in_hand(tab) == name and tally(tab).starts_with("0 moves")
      }

      tab.press("u")
    }
  }
}

test "a click anywhere on the face of a hinted box makes the hinted move" {
  set_time_limit(2m)
  (tab, game) = (open_tab("/?level=salt"), start_of("salt").game)
  some(:try_move(move, _)) = solver.hint(start_of("salt")) else panic("the level can be won")
  for point in ring_around(center(game.floor, move.target), 28.0, 24) {
    tab.press("h")
    click_at(tab, point)
    expect tab.count(css("[aria-description*='{words.statement(move)}']")) == 1
    tab.press("u")
  }
}

test "on a phone, a tap on a tail takes its arrow, and taps on two boxes follow a hint" {
  tab = open_for(:touch, "/?level=prune")
  for name in ["5.right", "5.left", "5.left", "5.right"] {
    click_at(tab, tail_of(tab, name).middle, way: :touch)
    expect in_hand(tab) == name
  }

  click_each(tab, ["Hint", "Box 5", "Box 4", "Hint", "Box 5", "Box 6"], way: :touch)
  expect tally(tab) == "2 moves par 2" and remark(tab).ends_with("Spotless!")
}

test "after a hint, a click on a shaft or on the other tail takes that arrow, and the hint goes" {
  tab = open_tab("/?level=prune")
  on_shaft = tail_of(tab, "5.left").middle.mix(point_of(tab, "5.left"), 0.5)
  for (point, name) in [(on_shaft, "5.left"), (tail_of(tab, "5.right").middle, "5.right")] {
    tab.click("Hint")
    click_at(tab, point)
    expect remark(tab).starts_with("You have {name} in hand.") and tab.count(css(".hinted")) == 0
  }
}
