import test_tabs { css, open_tab }

with test_tabs

test "a first visit draws the example lot" {
  tab = open_tab("/")
  expect tab.texts(css(".corner")) == ["A", "B", "C", "D", "E", "F", "G"]
  expect tab.texts(css(".gate")) == ["Entrance", "Exit"]
  expect (tab.count(css(".aisle")), tab.count(css(".symbol"))) == (6, 5)
}
