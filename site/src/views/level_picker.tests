import test_tabs { css, open_blank_tab }
import ../steps { on_floor }

test "the picker shows each level's record, and opens the one that's chosen" with test_tabs {
  tab = open_blank_tab()
  tab.store(:local, "scores", `{"fewest_moves":{"cat":1,"carpet":4,"form":8,"retired":1}}`)
  tab.visit("/")
  expect tab.texts(css(".total")) == ["6 of 54 stars"]
  tab.click("Levels")
  expect tab.count(css(".level-card")) == 18 and tab.count(css(".level-card .earned")) == 6
  expect tab.texts(css(".record"))[..4]
    == ["best 1, par 1", "best 4, par 2", "best 8, par 5", "par 6"]
  expect tab.texts(css("[aria-current] b")) == ["4. Unzip a friend"]
  tab.click(css(".level-card", showing: "16. Rats!"))
  expect tab.count(css("dialog")) == 0 and on_floor(tab) == "pqSTAR!"
}
