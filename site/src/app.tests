import test_tabs { css, open_tab }
import ./helpers { SilentSpeaker, chalked_lengths, draw, open_house }
import ./state/speaker { Speaker }

with test_tabs, Speaker = SilentSpeaker {}

test "the page opens at the first house" {
  tab = open_tab("/")
  expect tab.texts(css(".story h2")) == ["Wren Cottage 1 Solder Street"]
  expect tab.attribute(css(".pipe-end"), "transform") == "translate(180 300)"
  expect tab.count(css(".obstacle")) == 6 and tab.count(css(".dot")) == 66 - 13
}

test "the shortcuts do what the handbook says" {
  tab = open_house(6)
  tab.click("How to play")
  tab.click("Keyboard")
  expect tab.is_visible("Turn valve 2")
  tab.click("Back to work")

  draw(tab, 0, 0, "dd")
  for key in ["2", "c", "ctrl+z", "x"] { tab.press(key) }
  expect tab.has_text(css("#reading"), "Knock on C with valve 2 shut.")
  expect chalked_lengths(tab) == ["1"] and tab.attribute("Cut", "aria-pressed") == "true"
}

test "the house, the trace and the advice fit a laptop together, and the page fits a phone" {
  tab = open_house(6)
  tab.resize(1280, 720)
  for part in ["#board", ".toolbar", "#trace", "#advice"] {
    box = tab.bounding_box(css(part))
    expect box.y + box.height <= 720.0
  }

  tab.resize(360, 740)
  expect not tab.overflows_horizontally(css("html"))
}
