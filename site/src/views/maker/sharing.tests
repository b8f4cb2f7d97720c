import test_tabs { BrowserTab, css, open_tab }
import vectors { vec2 }
import ../../making/link
import ../../making/samples { hurry_up }
import ../../rules/notation
import ../../steps {
  Way, address_of, click_at, click_each, drag, label_of, make_moves, open_for, remark, tab_to,
  tally,
}
import ./maker_steps {
  draw, link_of, open_game_with_goal, open_layout_with_goal, open_layout_without_goal, yes,
}

with test_tabs

fn fill(tab: BrowserTab, way: Way, label: Str, text: Str) {
  if way == :enter { tab_to(tab, label) }
  tab.type(label, text)
}

// q begins at (100, 350), and new boxes are named from A.
fn place_small_board(tab: BrowserTab, way: Way) {
  if way == :enter {
    tab_to(tab, "Handle q")
    for _ in 0..15 { tab.press("right") }
    for _ in 0..7 { tab.press("down") }
  } else {
    drag(tab, from: vec2(100.0, 350.0), to: vec2(250.0, 420.0), way)
  }

  for place in hurry_up().places[2..] {
    if way == :enter {
      fill(tab, way, "Across", "{place.x}")
      fill(tab, way, "Down", "{place.y}")
      tab.press("enter")
    } else {
      click_at(tab, vec2(F64(place.x), F64(place.y)), way)
    }
  }
}

test "a level can be made, shared and won by a mouse, by touch on a phone, or by keys alone" {
  set_time_limit(3m)
  (way, design) = (each(Way.mouse, :touch, :enter), hurry_up())
  maker = open_for(way, "/?level=draft", browser: "teacher")
  place_small_board(maker, way)
  for arrow in notation.arrows("q>A p>A>B>C") {
    click_each(
      maker,
      [label_of(arrow.owner), "Draw {words.field_name(arrow)}", label_of(arrow.target)],
      way,
    )
  }

  click_each(maker, ["Set the goal"], way)
  for move in design.solution {
    click_each(maker, [label_of(move.owner), label_of(move.target)], way)
  }

  expect maker.texts(css(".swept")) == ["B"]
  click_each(maker, ["Declare the goal"], way)
  fill(maker, way, "Title", design.title)
  fill(maker, way, "Brief", design.brief)
  click_each(maker, ["Copy link"], way)
  expect maker.is_visible("Copied.") and maker.copied() == maker.value("Link")
  if way == :touch { expect not maker.overflows_horizontally(css("html")) }

  (site, some(query)) = maker.value("Link").cut('?') else panic("a link has a query")
  expect site.starts_with("http")
  player = open_for(way, "/?{query}", browser: "student")
  expect player.texts(css(".brief h2, .brief h2 + p")) == [design.title, design.brief]
  expect link.read(query.cut('#').1 else "")?.places == design.places
    and tally(player) == "0 moves par 1"
  expect player.count(css(".placed[style*='translate(430px, 350px)'] [aria-label='Box C']")) == 1
  click_each(player, ["Hint"], way)
  expect remark(player).starts_with("Between us, I’d point A.next at C.")
  click_each(player, ["Box A", "Box C"], way)
  expect player.count(css(".outcome .earned")) == 3
  expect player.texts(css(".program")) == ["p.next = p.next.next # swept: B"]
  player.resize(1280, 800)
  expect player.texts(css(".total")) == ["0 of 54 stars"]
}

test "a new title keeps the link, which can be tried at once, and a new arrow takes it away" {
  tab = open_game_with_goal()
  tab.type("Title", "Q")
  for key in ["u", "h", "shift+r"] { tab.press_in("Title", key) }
  expect tally(tab) == "1 move if you declare now"
  tab.type("Title", "Quiz")
  tab.click("Try it")
  expect tab.texts(css("h2")) == ["Quiz"] and tally(tab) == "0 moves par 1"
  tab.back()
  tab.click("Back to the layout")
  expect tab.is_visible("Copy link")
  draw(tab, "C~B")
  tab.click(yes)
  expect not tab.is_visible("Copy link") and tab.value("Title") == "Quiz"
  expect tab.texts(css(".obstacle")) == ["There will be a link here once you’ve set the goal."]
}

test "the word Copied goes when the link changes, and moving a piece back restores the link" {
  tab = open_layout_with_goal()
  first = link_of(tab)
  tab.click("Copy link")
  expect tab.is_visible("Copied.")
  tab.press_in("Box C", "right")
  expect link_of(tab) != first and not tab.is_visible("Copied.")
  tab.press_in("Box C", "left")
  expect link_of(tab) == first
}

test "there's no link while the words are too short or too long" {
  tab = open_game_with_goal()
  for (field, size, reason) in [
    ("Title", 0, "A title has 1 to 40 characters, and this has 0."),
    ("Title", 41, "A title has 1 to 40 characters, and this has 41."),
    ("Brief", 201, "A brief has up to 200 characters, and this has 201."),
  ] {
    tab.type(field, "🧹".repeat(size))
    expect tab.texts(css(".obstacle")) == [reason] and not tab.is_visible("Copy link")
    tab.type(field, "🧹".repeat((size - 1).abs()))
    expect tab.is_visible("Copy link")
  }
}

test "a level can be finished while nothing can be saved" {
  tab = open_layout_without_goal()
  tab.set_storage_full(true)
  draw(tab, "C~B")
  tab.click("Set the goal")
  make_moves(tab, "C~A")
  tab.click("Declare the goal")
  tab.click("Try it")
  expect tab.attribute("Box C", "aria-description") == "C.prev points at B"
}
