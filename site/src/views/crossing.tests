// Arrows whose lanes run through a piece, as they can in a made level.
import test_tabs { BrowserTab, css, open_tab }
import ../making/samples { crossed, crossed_ring }
import ../steps { address_of, in_hand, tally }
import ./maker/hands { Way, open_for, stroke }

with test_tabs

const middle_of_c = (380.0, 120.0)
const middle_of_d = (200.0, 200.0)

fn press_at(tab: BrowserTab, way: Way, point: (F64, F64)) {
  stroke(tab, way, from: point, to: point)
}

test "clicks or a drag from the middle of a box move its arrow, and not one that passes by" {
  set_time_limit(2m)
  way = each(Way.mouse, :touch)
  tab = open_for(way, address_of(crossed()), browser: "student")
  for (has_hint, is_drag) in [(true, false), (false, false), (true, true), (false, true)] {
    if has_hint { tab.click("Hint") }
    if is_drag {
      stroke(tab, way, from: middle_of_c, to: middle_of_d)
    } else {
      press_at(tab, way, middle_of_c)
      press_at(tab, way, middle_of_d)
    }

    expect tally(tab) == "1 move par 1" and tab.count(css(".outcome .earned")) == 3
    tab.click("Undo")
  }
}

// An arrow's line is under the pointer just where it's drawn.
fn has_arrow_at(tab: BrowserTab, picture: Str, point: (F64, F64)) -> Bool {
  tab.point_at(css(picture), point.0, point.1)
  tab.count(css(".arrow:hover")) > 0
}

test "no arrow lies over a letter, on the floor or in the goal's picture" {
  (tab, picture) = (open_tab(address_of(crossed())), each(".board", ".goal .diagram"))
  for y in 110..=136 by 2 { expect not has_arrow_at(tab, picture, (380.0, F64(y))) }

  // The same arrow does show on its way there.
  expect any y in 70..120 { has_arrow_at(tab, picture, (335.0, F64(y))) }
}

test "a box in a ring by a wall keeps its clicks, with the chalk on or off" {
  tab = open_tab(address_of(crossed_ring()))
  if each(false, true) { tab.click("Chalk the goal on the floor") }
  press_at(tab, :mouse, middle_of_c)
  expect in_hand(tab) == "C.next"
}
