// What the page's tests share.
import test_tabs { BrowserTab, css }
import ./levels/course
import ./making/design { Design }
import ./making/link
import ./rules/attempt { Attempt }
import ./rules/notation
import ./rules/reach { Arrow, Node, is_handle }
import ./words

pub fn start_of(level_id: Str) -> Attempt {
  Attempt(course.find(level_id)?.puzzle else panic("there's no such level"))
}

pub fn label_of(node: Node) -> Text {
  if is_handle(node) { "Handle {node}" } else { "Box {node}" }
}

// Clicks the arrow's owner. If that takes its other arrow, it clicks again.
pub fn take_in_hand(tab: BrowserTab, arrow: Arrow) {
  owner = label_of(arrow.owner)
  tab.click(owner)
  if tab.count(css(".held:not([data-arrow='{words.name(arrow)}'])")) > 0 { tab.click(owner) }
}

pub fn make_moves(tab: BrowserTab, moves: Str) {
  for move in notation.arrows(moves) {
    take_in_hand(tab, move)
    tab.click(label_of(move.target))
  }
}

pub fn on_floor(tab: BrowserTab) -> Text { tab.texts(css(".piece .letter")).join("") }
pub fn remark(tab: BrowserTab) -> Text { tab.texts(css(".remark")).join("") }
pub fn tally(tab: BrowserTab) -> Text { tab.texts(css(".tally")).join("") }

// The name of the arrow that's in hand.
pub fn in_hand(tab: BrowserTab) -> Text? {
  if tab.count(css(".held")) == 0 { none } else { tab.attribute(css(".held"), "data-arrow") }
}

pub fn expect_shows(tab: BrowserTab, game: Attempt) {
  expect tally(tab).starts_with("{game.turns.size} move")
  expect tab.count(css(".pointer")) == game.memory.arrows.size
  for arrow in game.memory.arrows {
    described = tab.attribute(label_of(arrow.owner), "aria-description")
    expect described?.contains(words.statement(arrow)) == true
  }
}

pub fn address_of(plan: Design) -> Text { "/?level=made#{link.write(plan)}" }
