import test_tabs { css, open_tab }

with test_tabs

test "the page opens on the first level, and shows its goal" {
  tab = open_tab("/")
  expect tab.texts(css("h2")) == ["Cart to cat"]
  expect tab.texts(css(".play .letter")) == ["p", "q", "C", "A", "R", "T"]
  expect tab.texts(css(".goal .letter")) == ["p", "q", "C", "A", "T"]
  expect tab.name_of(css(".goal .diagram"))
    == "p points at C, C.next points at A, A.next points at T, q points at C"
}
