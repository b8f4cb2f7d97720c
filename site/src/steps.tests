// What the page's tests share.
import test_tabs { BrowserTab, css }
import ./rules/notation
import ./rules/reach { is_handle }
import ./words

// Makes each move by clicking. If the first click takes a box's other arrow, it clicks again.
pub fn make_moves(tab: BrowserTab, moves: Str) {
  for move in notation.arrows(moves) {
    owner = if is_handle(move.owner) { "Handle {move.owner}" } else { "Box {move.owner}" }
    tab.click(owner)
    if tab.count(css(".held:not([data-arrow='{words.name(move)}'])")) > 0 { tab.click(owner) }
    tab.click("Box {move.target}")
  }
}

pub fn on_floor(tab: BrowserTab) -> Text { tab.texts(css(".piece .letter")).join("") }
pub fn remark(tab: BrowserTab) -> Text { tab.texts(css(".remark")).join("") }
pub fn tally(tab: BrowserTab) -> Text { tab.texts(css(".tally")).join("") }
