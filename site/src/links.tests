// Playing a made level from its link.
import test_tabs { BrowserTab, css, open_tab }
import ./making/design { Design }
import ./making/link
import ./making/samples {
  designed, laid_out, places, roomy_tree, slowest, small_arrows, small_design, small_places,
}
import ./rules/memory { Memory }
import ./rules/model
import ./rules/notation
import ./steps { address_of, make_moves, on_floor, remark, tally }

with test_tabs

fn record(tab: BrowserTab) -> Text { tab.texts(css(".brief .eyebrow")).join("") }

test "a roomy level goes by its maker's solution, which can be beaten" {
  set_time_limit(2m)
  tab = open_tab(address_of(roomy_tree()))
  expect tally(tab) == "0 moves maker’s par 3"
  tab.click("Hint")
  expect remark(tab) == "Between us, I’d point 2.left at 3. The maker’s way, 3 moves remain."
  tab.press("escape")
  make_moves(tab, `5\6`)
  tab.click("Hint")
  expect remark(tab) == "I only know the maker’s way. Undo 1 move to get back to it."
  tab.click("Undo")
  make_moves(tab, "5/4")
  expect remark(tab) == "Nobody held 2 or 1, so I swept up."
  tab.click("Hint")
  expect remark(tab) == "Between us, I’d point 5.right at 6. The maker’s way, 1 move remains."
  make_moves(tab, `5\6`)
  expect tab.texts(css(".outcome h3")) == ["Won in 2 moves. That beats its maker’s 3."]
  expect tab.count(css(".outcome .earned")) == 3
  tab.click("Start over")
  make_moves(tab, `2/3 5/4 5\6`)
  expect tab.texts(css(".outcome h3")) == ["Won in 3 moves. That equals its maker."]
}

test "a win in more moves than a roomy level's maker took earns fewer stars" {
  set_time_limit(2m)
  tab = open_tab(address_of(roomy_tree()))
  make_moves(tab, `q>8 q>5 5/4 5\6`)
  expect tab.texts(css(".outcome h3")) == ["Won in 4 moves. It can be done in 3."]
  expect tab.count(css(".outcome .earned")) == 2 and tally(tab) == "4 moves maker’s par 3"
}

test "the slowest level opens, and gives a hint" {
  set_time_limit(3m)
  tab = open_tab(address_of(slowest()))
  tab.click("Hint")
  expect tally(tab) == "0 moves par 16" and remark(tab).ends_with("You’re 16 moves from the goal.")
}

test "the largest level opens, fits a phone, and is won at par by its hints" {
  set_time_limit(2m)
  spots = "p@100,100 A@240,100 B@380,100 C@520,100 D@520,240 E@380,240 F@240,240 G@100,240 H@240,380 I@380,380 J@520,380 q@660,380"
  start = "p>A>B>C>D>E>F>G>H>I>J>D q>J~I~H~G~F~E~D~C~B~A~G"
  design = Design {
    ..designed(spots, start, "", title: "W".repeat(40)),
    brief: "🧹".repeat(200),
    solution: model.wander(laid_out(spots, start).floor(), Memory(notation.arrows(start)), 40),
  }

  tab = open_tab(address_of(design))
  tab.resize(340, 700)
  expect address_of(design).size < 2_000 and not tab.overflows_horizontally(css("html"))
  for _ in 0..40 {
    tab.press("h")
    tab.click(css(".hinted"))
  }

  expect tally(tab) == "40 moves maker’s par 40" and tab.count(css(".outcome .earned")) == 3
}

test "made levels share a game and a best result by their puzzle, and not by their title" {
  (first, second, third) =
    (small_design("A>C"), small_design("B>A"), small_design("A>C", title: "Quiz"))
  tab = open_tab(address_of(first))
  make_moves(tab, "q>C")
  tab.visit(address_of(second))
  expect tally(tab) == "0 moves par 1"
  tab.visit(address_of(third))
  expect tally(tab) == "1 move par 1" and tab.texts(css("h2")) == ["Quiz"]
  tab.click("Undo")
  make_moves(tab, "A>C")
  tab.visit(address_of(first))
  expect record(tab) == "A made level · best 1" and tab.count(css(".brief .earned")) == 3
  tab.visit(address_of(second))
  expect record(tab) == "A made level"
}

test "winning a copy of a level earns nothing in the level itself" {
  spots = "p@100,170 q@100,390 C@240,280 A@420,320 R@530,150 T@640,320"
  tab = open_tab(address_of(designed(spots, "p>C>A>R>T q>C", "A>T", title: "Cart to cat")))
  make_moves(tab, "A>T")
  tab.click("Play the 18 levels")
  expect tab.address() == "/?level=cat" and tab.texts(css(".total")) == ["0 of 54 stars"]
  tab.click("Levels")
  expect tab.texts(css(".record"))[0] == "par 1"
}

fn all_saved(tab: BrowserTab) -> List<Text?> {
  ["scores", "unfinished", "chalk", "draft"].map(key => tab.stored(:local, key))
}

fn expect_refused(texts: [Text]) {
  tab = open_tab("/")
  make_moves(tab, "A>C")
  before = all_saved(tab)
  for text in texts {
    tab.visit("/?level=made#{text}")
    expect tab.texts(css("h2")) == ["This link doesn’t open a level"]
  }

  tab.reload()
  for key in ["h", "u", "shift+r"] { tab.press(key) }
  expect all_saved(tab) == before
  tab.click("Play the 18 levels")
  expect tab.address() == "/?level=cat" and on_floor(tab) == "pqCA"
}

test "a link that's cut short gets a message, and changes nothing that's saved" {
  set_time_limit(2m)
  whole = link.write(samples.hurry_up())
  expect_refused(List.filled_by(whole.size, size => Text(whole.first_bytes(size))))
}

test "a link that can't be read, or breaks a rule, gets a message and changes nothing that's saved" {
  tree = roomy_tree()
  eleven = Design {
    ..tree,
    places: tree.places + places("X@60,130 Y@700,130"),
    arrows: tree.arrows + notation.arrows("1>X 9>Y"),
  }

  ring = designed(small_places + " X@620,150 Y@620,350", small_arrows + " X>Y>X", "A>C")
  expect_refused(
    [ring, small_design("p>B"), eleven].map(design => link.write(design)) + ["★", "%E0%A4%A"]
  )
}

test "a box in the floor's corner has its cross in view, and so is the longest caption on a phone" {
  spots = "p@100,465 q@100,300 A@250,400 B@450,465 C@680,465 D@600,270 E@380,240 F@200,160 G@31,31 H@270,31 I@500,31 J@729,31"
  tab = open_tab(address_of(designed(spots, `p>A\B\C\D\E\F\G\H\I\J q>A`, `I\H`)))
  tab.resize(360, 740)
  tab.focus("Box J")
  board = tab.bounding_box(css(".board"))
  for mark in [tab.bounding_box(css(".cross")), tab.bounding_box(css(".caption"))] {
    expect board.x <= mark.x and mark.x + mark.width <= board.x + board.width and board.y <= mark.y
  }
}
