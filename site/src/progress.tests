import random
import test_tabs { BrowserTab, css, open_blank_tab, open_tab, wait }
import ./rules/moves { all_choices }
import ./steps { expect_shows, make_move, make_moves, on_floor, start_of, tally }

with test_tabs

test "a win leads on to the next level, and Back returns to a fresh start" {
  tab = open_tab("/")
  make_moves(tab, "A>T")
  expect tab.texts(css(".outcome h3")) == ["Won in 1 move. Nobody can do it in fewer."]
  expect tab.count(css(".outcome .earned")) == 3 and not tab.is_focused("Next level")
  wait(1s)
  expect tab.is_focused("Next level")
  tab.click("Next level")
  expect tab.address() == "/?level=carpet" and tab.is_visible("Level 2 of 18")
  expect on_floor(tab) == "pqCARPET!" and tally(tab) == "0 moves par 2"
  tab.back()
  expect on_floor(tab) == "pqCART" and tab.count(css(".outcome")) == 0
}

test "a longer win earns fewer stars, and doesn't replace a better one" {
  tab = open_tab("/?level=carpet")
  make_moves(tab, "q>P R>!")
  tab.click("Start over")
  make_moves(tab, "q>P q>C q>P R>!")
  expect tab.texts(css(".outcome h3")) == ["Won in 4 moves. It can be done in 2."]
  expect tab.count(css(".outcome .earned")) == 2
  expect tab.stored(:local, "scores") == `{"fewest_moves":{"carpet":2}}`
}

test "a win in one move more than par isn't called the fewest" {
  tab = open_tab("/?level=ring")
  make_moves(tab, "D>C G>O")
  expect tab.texts(css(".outcome h3")) == ["Won in 2 moves. It can be done in 1."]
  expect tab.count(css(".outcome .earned")) == 2
}

test "wins in two tabs are both kept, and the next visit starts at the first level that's left" {
  (one, other) = (open_tab("/?level=cat"), open_tab("/?level=carpet"))
  make_moves(other, "q>P")
  make_moves(one, "A>T")
  make_moves(other, "R>!")
  expect open_tab("/").texts(css("h2")) == ["From, form"]
}

test "an unknown level and unreadable scores lead to the first level" {
  tab = open_blank_tab()
  tab.store(:local, "scores", "[oops")
  tab.visit("/?level=nowhere")
  expect tab.address() == "/?level=cat"
}

test "the last level ends with the total of stars" {
  tab = open_tab("/?level=repaid")
  make_moves(tab, "E>D p>I D>! R>I p>D E>P A>E P>A I>E A>I R>E I>D")
  expect tab.is_visible("That was the last level. You have 3 of 54 stars.")
}

test "only a win is saved, under its own level and without the moves that were undone" {
  tab = open_blank_tab()
  tab.store(:local, "scores", `{"fewest_moves":{"form":9}}`)
  tab.visit("/?level=carpet")
  make_moves(tab, "R>!")
  tab.click("Undo")
  make_moves(tab, "q>P")
  expect tab.stored(:local, "scores") == `{"fewest_moves":{"form":9}}`
  make_moves(tab, "R>!")
  expect tab.stored(:local, "scores") == `{"fewest_moves":{"form":9,"carpet":2}}`
  tab.click("Next level")
  make_moves(tab, "q>R")
  expect tab.stored(:local, "scores") == `{"fewest_moves":{"form":9,"carpet":2}}`
}

test "a reload one move from the goal loses nothing" {
  tab = open_tab("/?level=repaid")
  make_moves(tab, "E>D p>I D>! R>I p>D E>P A>E P>A I>E A>I R>E")
  tab.reload()
  expect tally(tab) == "11 moves par 12"
  make_moves(tab, "I>D")
  expect tab.stored(:local, "scores") == `{"fewest_moves":{"repaid":12}}`
}

test "however a level is left, it's found as it was, unless it was won" {
  set_time_limit(2m)
  var dice = random.new(each(1, 2, 3))
  ids = ["cat", "gem", "salt"]
  var attempts = ids.map(id => start_of(id)), at = 0, tab = open_tab("/")
  for _ in 0..12 {
    for _ in 0..2 {
      choices = if attempts[at].is_won() {
        []
      } else {
        all_choices(attempts[at].puzzle.floor, attempts[at].game.memory)
      }

      roll = dice.below(8)
      if roll == 0 {
        tab.press("shift+r")
        attempts[at] = start_of(ids[at])
      } else if roll <= 2 or choices.is_empty() {
        tab.press("u")
        attempts[at].undo()
      } else {
        move = choices[dice.below(choices.size)]
        make_move(tab, move)
        expect attempts[at].play(move)
      }
    }

    if attempts[at].is_won() { attempts[at] = start_of(ids[at]) }
    match dice.below(4) {
      0 => tab.reload()
      1 => {
        choose_level(tab, "ten")
        tab.back()
      }
      2 => {
        at = (at + 1) % ids.size
        choose_level(tab, ids[at])
      }
      else => {
        tab.close()
        at = dice.below(ids.size)
        tab = open_tab("/?level={ids[at]}")
      }
    }

    expect_shows(tab, attempts[at].game)
  }
}

fn choose_level(tab: BrowserTab, id: Str) {
  tab.click("Levels")
  tab.click(css(".level-card[href$='={id}']"))
}

test "two tabs that play different levels in turn both keep their moves" {
  (one, other) = (open_tab("/?level=form"), open_tab("/?level=carpet"))
  make_moves(one, "q>R")
  make_moves(other, "q>P")
  make_moves(one, "F>O")
  one.reload()
  other.reload()
  expect tally(one) == "2 moves par 5" and tally(other) == "1 move par 2"
}

test "saved moves are made only as far as the rules allow" {
  (text, left) = each(
    (
      `{"carpet":[{"owner":"q","field":"next","target":"P"},{"owner":"C","field":"next","target":"Z"},{"owner":"R","field":"next","target":"!"}]}`,
      "1 move par 2",
    ),
    ("[oops", "0 moves par 2"),
  )
  tab = open_blank_tab()
  tab.store(:local, "unfinished", text)
  tab.visit("/?level=carpet")
  expect tally(tab) == left and on_floor(tab) == "pqCARPET!"
}

test "a level can be played and won while nothing can be saved" {
  tab = open_tab("/?level=carpet")
  tab.set_storage_full(true)
  make_moves(tab, "q>P R>!")
  expect tab.texts(css(".total")) == ["3 of 54 stars"]
}
