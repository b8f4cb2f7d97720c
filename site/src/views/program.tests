import test_tabs { BrowserTab, css, open_tab }
import vectors { vec2 }
import ../drawing/routes { center }
import ../levels/course
import ../rules/floor { Floor }
import ../rules/interpreter
import ../rules/model
import ../rules/reach { handles }
import ../steps { label_of, make_moves, start_of }
import ../words

with test_tabs

test "moves are written as code, and Undo takes their lines away" {
  tab = open_tab("/?level=form")
  make_moves(tab, "q>R F>O q>F")
  expect tab.texts(css(".program")) == ["q = p.next p.next = q.next q = p # swept: R"]
  tab.click("Undo")
  expect tab.texts(css(".program")) == ["q = p.next p.next = q.next"]
}

test "pointing at a box lights the chain that holds it" {
  tab = open_tab("/?level=prune")
  tab.hover("Box 4")
  expect tab.texts(css(".caption")) == ["4 is held as p.left.right"]
  expect tab.count(css(".traced")) == 3 and tab.count(css(".traced[data-arrow='2.right']")) == 1
  tab.hover("Levels")
  expect tab.count(css(".caption, .traced")) == 0
}

// A test sees the listing as one line, so this breaks it before each assignment and comment.
fn listed_lines(tab: BrowserTab) -> List<Text> {
  tokens = tab.texts(css(".program"))[0].split(' ').list().map(token => "{token}")
  var lines = List<Text>()
  for at, token in tokens {
    if token == "#" or tokens.get(at + 1) == "=" {
      lines.push(token)
    } else {
      lines[lines.size - 1] += " {token}"
    }
  }

  lines
}

// The nodes that are nearest to the two ends of a shaft, whose path is `M x y Q x y x y`.
fn drawn_ends(tab: BrowserTab, floor: Floor, name: Str) -> List<Node> {
  path = tab.attribute(css("[data-arrow='{name}'] .shaft"), "d") else panic("a shaft has no path")
  numbers = path.split(' ').list().filter_map(word => word.to_float())
  [vec2(numbers[0], numbers[1]), vec2(numbers[4], numbers[5])].filter_map(
    end => floor.spots.keys().min_by(node => (center(floor, node) - end).length())
  )
}

test "running the listing on the page gives the arrows that are drawn on the floor" {
  set_time_limit(2m)
  (id, first, undone, last) = each(
    ("prune", `q>8 5\4 2\3 4/1 2/5`, `8\7`, `p>2 5/6 8/9 4/3`),
    ("salt", "S>L T~A", "A>S", "L~S A>T L>A"),
    ("ring", "D>O", "B>A", "D:A A>D"),
  )
  puzzle = course.find(id)?.puzzle else panic("there's no such level")
  tab = open_tab("/?level={id}")
  make_moves(tab, "{first} {undone}")
  tab.click("Undo")
  make_moves(tab, last)

  lines = listed_lines(tab)
  expect lines.count(line => line.contains("=")) == "{first} {last}".split(' ').list().size
  computed = interpreter.run(model.position_of(puzzle.start), lines)
  expect tab.count(css(".pointer")) == computed.size
  for arrow in computed {
    expect drawn_ends(tab, puzzle.floor, words.name(arrow)) == [arrow.owner, arrow.target]
  }
}

test "tabbing to a box lights the chain that holds it" {
  tab = open_tab("/?level=prune")
  tab.press_in("Box 1", "tab")
  expect tab.is_focused("Box 4") and tab.texts(css(".caption")) == ["4 is held as p.left.right"]
}

test "a box that was swept from under the pointer comes back without its caption" {
  tab = open_tab("/")
  tab.hover("Box R")
  tab.press_in("Box A", "enter")
  tab.press_in("Box C", "enter")
  tab.click("Undo")
  expect tab.texts(css(".caption")).is_empty()
}

// The words on the board, and how many of its arrows are lit.
fn shown(tab: BrowserTab) -> (List<Text>, Int) {
  (tab.texts(css(".room")), tab.count(css(".traced")))
}

test "the focus shows all that the pointer does, and neither leaves anything behind" {
  set_time_limit(2m)
  id = each(course.chapters.map(chapter => chapter.levels[0].id))
  tab = open_tab("/?level={id}")
  at_rest = shown(tab)
  for node in handles + start_of(id).game.memory.boxes {
    tab.hover(label_of(node))
    pointed_at = shown(tab)
    tab.hover("Levels")
    expect shown(tab) == at_rest
    tab.focus(label_of(node))
    expect shown(tab) == pointed_at
    tab.focus("Levels")
    expect shown(tab) == at_rest
  }
}

test "no chain stays lit once the pointer and the focus have left, however its box went and came" {
  set_time_limit(2m)
  tab = open_tab("/?level=cat")
  make_moves(tab, "A>T")
  tab.click("Next level")
  way_back = each("u", "shift+r", "another level")
  for box in start_of("carpet").game.memory.boxes {
    tab.hover(label_of(box))
    if way_back == "another level" {
      tab.back()
      tab.hover("Levels")
      tab.forward()
    } else {
      tab.press_in("Box A", "enter")
      tab.press_in("Box C", "enter")
      tab.hover("Levels")
      tab.press_in("Levels", way_back)
    }

    expect tab.is_visible(label_of(box)) and tab.count(css(".caption, .traced")) == 0
  }
}

test "the caption clears the box at the foot of Smart trams" {
  tab = open_tab("/?level=trams")
  tab.hover("Box A")
  expect not tab.bounding_box(css(".caption"))
    .overlaps(tab.bounding_box(css("[aria-label='Box !'] .carton-side")))
}

test "on every level, no piece or remark covers the caption" {
  set_time_limit(2m)
  tab = open_tab("/")

  // The caption is largest on a phone, and the remark is tallest beside the janitor at 570.
  tab.resize(each(340, 570, 1280), 800)
  for level in course.levels {
    tab.visit("/?level={level.id}")
    tab.focus(label_of(level.puzzle.start.boxes[3]))
    caption = tab.bounding_box(css(".caption"))
    covers = tab.bounding_boxes(css(".piece .carton-side, .piece .handle-side, .remark"))
    expect covers.all(cover => not cover.overlaps(caption))
  }
}
