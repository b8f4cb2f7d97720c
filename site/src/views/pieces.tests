import test_tabs { css, open_tab }
import ../levels/course { levels }
import ../steps { board, label_of, start_of }

with test_tabs

test "the hole that's cut in the arrows for a piece is just where the piece is drawn" {
  (node, top, side, rounding) =
    each(('A', ".carton", ".carton-side", "rx"), ('p', ".handle", ".handle-side", "r"))
  tab = open_tab("/?level=cat")
  parts = [top, side].map(part => css("[aria-label='{label_of(node)}'] {part}"))
  (frame, upper, lower) =
    (tab.bounding_box(board), tab.bounding_box(parts[0]), tab.bounding_box(parts[1]))
  drawn = [upper.x - frame.x, upper.y - frame.y, lower.width, lower.y + lower.height - upper.y]

  // The path begins `M x y h across a corner corner 0 0 1 corner corner v down`.
  path = piece_outline(start_of("cat").puzzle.floor, node)
  numbers = path.split(' ').list().filter_map(word => word.to_float())
  (x, y, across, corner, down) = (numbers[0], numbers[1], numbers[2], numbers[3], numbers[10])
  for at, cut in [x - corner, y, across + 2.0 * corner, down + 2.0 * corner] {
    expect (drawn[at] * 760.0 / frame.width - cut).abs() < 0.1
  }

  expect upper.width == lower.width
  for part in parts { expect tab.attribute(part, rounding)?.to_float() == corner }
}

test "each small picture's arrows are cut by its own pieces, and by no other picture's" {
  tab = open_tab("/")
  tab.click("Levels")
  cards = levels.map(level => ".level-card[href$='={level.id}']")
  for picture in cards + [".goal"] {
    id = tab.attribute(css("{picture} clipPath"), "id") else panic("a cut-out has an id")
    cut = tab.count(css("{picture} [clip-path='url(#{id})'] > .shaft"))
    expect tab.count(css("#{id}")) == 1 and 0 < cut == tab.count(css("{picture} .arrow"))
  }
}
