import test_tabs { css, open_tab }

with test_tabs

test "the page opens at the first house" {
  tab = open_tab("/")
  expect tab.texts(css(".story h2")) == ["Wren Cottage 1 Solder Street"]
  expect tab.attribute(css(".pipe-end"), "transform") == "translate(180 300)"
  expect tab.count(css(".obstacle")) == 6 and tab.count(css(".dot")) == 66 - 13
}
