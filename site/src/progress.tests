import test_tabs { css, open_blank_tab, open_tab, wait }
import ./steps { make_moves, on_floor, tally }

with test_tabs

test "a win leads on to the next level, and Back returns to a fresh start" {
  tab = open_tab("/")
  make_moves(tab, "A>T")
  expect tab.texts(css(".outcome h3")) == ["Won in 1 move. Nobody can do it in fewer."]
  expect tab.count(css(".outcome .earned")) == 3 and not tab.is_focused("Next level")
  wait(1s)
  expect tab.is_focused("Next level")
  tab.click("Next level")
  expect tab.address() == "/?level=carpet" and tab.is_visible("Level 2 of 18")
  expect on_floor(tab) == "pqCARPET!" and tally(tab) == "0 moves par 2"
  tab.back()
  expect on_floor(tab) == "pqCART" and tab.count(css(".outcome")) == 0
}

test "a longer win earns fewer stars, and doesn't replace a better one" {
  tab = open_tab("/?level=carpet")
  make_moves(tab, "q>P R>!")
  tab.click("Start over")
  make_moves(tab, "q>P q>C q>P R>!")
  expect tab.texts(css(".outcome h3")) == ["Won in 4 moves. It can be done in 2."]
  expect tab.count(css(".outcome .earned")) == 2
  expect tab.stored(:local, "scores") == `{"fewest_moves":{"carpet":2}}`
}

test "a win in one move more than par isn't called the fewest" {
  tab = open_tab("/?level=ring")
  make_moves(tab, "D>C G>O")
  expect tab.texts(css(".outcome h3")) == ["Won in 2 moves. It can be done in 1."]
  expect tab.count(css(".outcome .earned")) == 2
}

test "wins in two tabs are both kept, and the next visit starts at the first level that's left" {
  (one, other) = (open_tab("/?level=cat"), open_tab("/?level=carpet"))
  make_moves(other, "q>P")
  make_moves(one, "A>T")
  make_moves(other, "R>!")
  expect open_tab("/").texts(css("h2")) == ["From, form"]
}

test "an unknown level and unreadable scores lead to the first level" {
  tab = open_blank_tab()
  tab.store(:local, "scores", "[oops")
  tab.visit("/?level=nowhere")
  expect tab.address() == "/?level=cat"
}

test "the last level ends with the total of stars" {
  tab = open_tab("/?level=repaid")
  make_moves(tab, "E>D p>I D>! R>I p>D E>P A>E P>A I>E A>I R>E I>D")
  expect tab.is_visible("That was the last level. You have 3 of 54 stars.")
}

test "only a win is saved, under its own level and without the moves that were undone" {
  tab = open_blank_tab()
  tab.store(:local, "scores", `{"fewest_moves":{"form":9}}`)
  tab.visit("/?level=carpet")
  make_moves(tab, "R>!")
  tab.click("Undo")
  make_moves(tab, "q>P")
  expect tab.stored(:local, "scores") == `{"fewest_moves":{"form":9}}`
  make_moves(tab, "R>!")
  expect tab.stored(:local, "scores") == `{"fewest_moves":{"form":9,"carpet":2}}`
  tab.click("Next level")
  make_moves(tab, "q>R")
  expect tab.stored(:local, "scores") == `{"fewest_moves":{"form":9,"carpet":2}}`
}

test "a reload one move from the goal loses nothing" {
  tab = open_tab("/?level=repaid")
  make_moves(tab, "E>D p>I D>! R>I p>D E>P A>E P>A I>E A>I R>E")
  tab.reload()
  expect tally(tab) == "11 moves par 12"
  make_moves(tab, "I>D")
  expect tab.stored(:local, "scores") == `{"fewest_moves":{"repaid":12}}`
}
