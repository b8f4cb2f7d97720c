// What the maker's tests share.
import json
import test_tabs { BrowserTab, css, open_tab, wait }
import ../../making/draft { Draft }
import ../../making/samples { places, small_arrows }
import ../../rules/notation
import ../../steps { Way, label_of, make_moves, open_for }
import ../../words

pub fn add_boxes(tab: BrowserTab, text: Str) {
  for place in places(text) {
    tab.type("Name", "{place.node}")
    submit_spot(tab, place.x, place.y)
  }
}

pub fn move_piece(tab: BrowserTab, text: Str) {
  place = places(text)[0]
  tab.click(label_of(place.node))
  submit_spot(tab, place.x, place.y)
}

fn submit_spot(tab: BrowserTab, x: Int, y: Int) {
  tab.type("Across", "{x}")
  tab.type("Down", "{y}")
  tab.press("enter")
}

pub fn draw(tab: BrowserTab, text: Str) {
  for arrow in notation.arrows(text) {
    for label in [label_of(arrow.owner), "Draw {words.field_name(arrow)}", label_of(arrow.target)] {
      tab.click(label)
    }
  }
}

// These three make a draft of the small board by hand, and stop on the screen that they name.
pub fn open_layout_without_goal() -> BrowserTab {
  tab = open_tab("/?level=draft")
  move_piece(tab, "q@250,420")
  tab.click("Done")
  add_boxes(tab, "A@250,250 B@430,150 C@430,350")
  draw(tab, small_arrows)
  tab
}

pub fn open_game_with_goal() -> BrowserTab {
  tab = open_layout_without_goal()
  tab.click("Set the goal")
  make_moves(tab, "A>C")
  tab.click("Declare the goal")
  tab
}

pub fn open_layout_with_goal() -> BrowserTab {
  tab = open_game_with_goal()
  tab.click("Back to the layout")
  tab
}

pub fn open_draft(saved: Draft, way: Way = :mouse) -> BrowserTab {
  tab = open_for(way, "/?level=draft")
  tab.store(:local, "draft", json.encode(saved))
  tab
}

pub fn saved_draft(tab: BrowserTab) -> Draft {
  json.decode<Draft>(tab.stored(:local, "draft") else panic("there's a draft"))
}

pub fn open_copy(address: Str) -> BrowserTab {
  tab = open_tab(address)
  tab.click("Make a level")
  tab.click("Begin with a copy")
  tab
}

pub fn link_of(tab: BrowserTab) -> Text {
  "/?{tab.value("Link").cut('?').1 else panic("a link has a query")}"
}

pub const yes = "Yes, discard"
pub const no = "No, keep"

pub fn is_asking(tab: BrowserTab) -> Bool { tab.count(css("dialog")) > 0 }

pub fn goal(tab: BrowserTab) -> Text? {
  if tab.count(css(".goal")) == 0 { none } else { tab.name_of(css(".goal .diagram")) }
}

// A worker finds the par, which takes 10 ms in a test.
pub fn settled_heading(tab: BrowserTab) -> Text {
  wait(20ms)
  tab.texts(css(".goal h3")).join("")
}

// Each piece on the plan, with its place and its arrows.
pub fn plan_of(tab: BrowserTab) -> List<Text> {
  tab.texts(css(".piece .letter")).join("").chars.list().map(node => {
    facts =
      ["transform", "aria-description"].filter_map(name => tab.attribute(label_of(node), name))
    Text("{node} {facts.join(" ").replace("translate", "")}".trim())
  })
}

pub const small_plan: List<Text> = [
  "p (100 150) p points at A",
  "q (250 420) q points at A",
  "A (250 250) A.next points at B",
  "B (430 150) B.next points at C",
  "C (430 350)",
]
