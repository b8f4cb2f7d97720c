import test_tabs { BrowserTab, css, open_tab, wait }
import ../steps { make_moves }

with test_tabs

fn shaft(tab: BrowserTab, name: Str) -> Text? {
  tab.attribute(css("[data-arrow='{name}'] .shaft"), "d")
}

test "a moved arrow is drawn where the goal's picture had it" {
  // A is at (420, 320), and T at (640, 320).
  from_a_to_t = "M 451.0 320.0 Q 530.0 320.0 593.0 320.0"
  tab = open_tab("/")
  expect tab.count(css(".goal .arrow")) == 4
  expect tab.count(css(".goal .shaft[d='{from_a_to_t}']")) == 1
  make_moves(tab, "A>T")
  expect shaft(tab, "A.next") == from_a_to_t
}

test "an arrow bows aside for a chalked one, and straightens when the chalk is wiped" {
  // A is at (280, 150), and B at (480, 150).
  tab = open_tab("/?level=roundabout")
  expect shaft(tab, "A.next")?.contains("Q 380.0 182.0") == true
  tab.click("Chalk the goal on the floor")
  expect shaft(tab, "A.next") == "M 311.0 150.0 Q 380.0 150.0 433.0 150.0"
}

test "the circle of an arrow's reach is centered on its owner" {
  tab = open_tab("/")
  tab.click("Box A")
  expect tab.attribute(css("[transform='translate(420 320)'] > .reach"), "r") == "240"
}

test "a swept box ends up in the dustpan, and Undo returns it to its place" {
  tab = open_tab("/")
  tab.set_reduced_motion(true)
  place = tab.bounding_box("Box R")
  make_moves(tab, "A>T")
  wait(1s)
  expect tab.bounding_box(css(".swept")).overlaps(tab.bounding_box(css(".pan-back")))
  tab.click("Undo")
  expect tab.bounding_box("Box R") == place
}
