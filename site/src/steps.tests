// What the page's tests share. The maker's have more in views/maker/maker_steps.tests.
import test_tabs { BrowserTab, css, open_blank_tab }
import ./drawing/routes { Point }
import ./levels/course
import ./making/design { Design }
import ./making/link
import ./rules/attempt { Attempt }
import ./rules/game { Game }
import ./rules/notation
import ./rules/reach { Arrow, Node, is_handle }
import ./words

// The game's floor, or the layout's. Points on it are in the floor's units.
pub const board = css(".board")

// How a person works the page.
pub type Way = mouse | touch | enter | space

pub fn open_for(way: Way, address: Str, browser: Str = "tab") -> BrowserTab {
  tab = open_blank_tab(browser: browser)
  if way == :touch {
    tab.add_touch_screen()
    tab.resize(360, 740)
  }

  tab.visit(address)
  tab
}

pub fn tab_to(tab: BrowserTab, label: Str) {
  for _ in 0..30 {
    if tab.is_focused(label) { break }
    tab.press("tab")
  }

  expect tab.is_focused(label)
}

// A key gets to each control by Tab.
pub fn click_each(tab: BrowserTab, labels: [Text], way: Way = :mouse) {
  for label in labels {
    match way {
      :mouse => tab.click(label)
      :touch => tab.tap(label)
      :enter | :space => {
        tab_to(tab, label)
        tab.press(way.name)
      }
    }
  }
}

// Presses on the board at one point, and moves to another without letting go.
pub fn begin_drag(tab: BrowserTab, from: Point, to: Point, way: Way = :mouse) {
  match way {
    :mouse => {
      tab.point_at(board, from.x, from.y)
      tab.pointer_down()
      if to != from { tab.point_at(board, to.x, to.y) }
    }
    :touch => {
      tab.finger_down(board, from.x, from.y)
      if to != from { tab.finger_move(board, to.x, to.y) }
    }
    :enter | :space => panic("a key can't point")
  }
}

pub fn drag(tab: BrowserTab, from: Point, to: Point, way: Way = :mouse) {
  begin_drag(tab, from, to, way)
  if way == :touch { tab.finger_up() } else { tab.pointer_up() }
}

pub fn click_at(tab: BrowserTab, point: Point, way: Way = :mouse) {
  drag(tab, from: point, to: point, way)
}

pub fn start_of(level_id: Str) -> Attempt {
  Attempt(course.find(level_id)?.puzzle else panic("there's no such level"))
}

pub fn label_of(node: Node) -> Text {
  if is_handle(node) { "Handle {node}" } else { "Box {node}" }
}

// Clicks the arrow's owner. If that takes its other arrow, it clicks again.
pub fn take_in_hand(tab: BrowserTab, arrow: Arrow) {
  owner = label_of(arrow.owner)
  tab.click(owner)
  if tab.count(css(".in-hand:not([data-arrow='{words.name(arrow)}'])")) > 0 { tab.click(owner) }
}

pub fn make_move(tab: BrowserTab, move: Arrow) {
  take_in_hand(tab, move)
  tab.click(label_of(move.target))
}

pub fn make_moves(tab: BrowserTab, moves: Str) {
  for move in notation.arrows(moves) { make_move(tab, move) }
}

pub fn on_floor(tab: BrowserTab) -> Text { tab.texts(css(".piece .letter")).join("") }
pub fn remark(tab: BrowserTab) -> Text { tab.texts(css(".remark")).join("") }
pub fn tally(tab: BrowserTab) -> Text { tab.texts(css(".tally")).join("") }

// The name of the arrow that's in hand.
pub fn in_hand(tab: BrowserTab) -> Text? {
  if tab.count(css(".in-hand")) == 0 { none } else { tab.attribute(css(".in-hand"), "data-arrow") }
}

pub fn expect_shows(tab: BrowserTab, game: Game) {
  expect tally(tab).starts_with("{game.turns.size} move")
  expect tab.count(css(".pointer")) == game.memory.arrows.size
  for arrow in game.memory.arrows {
    described = tab.attribute(label_of(arrow.owner), "aria-description")
    expect described?.contains(words.statement(arrow)) == true
  }
}

pub fn address_of(design: Design) -> Text { "/?level=made#{link.write(design)}" }
