// Going from house to house.
import test_tabs { css }
import ./helpers {
  SilentSpeaker, call_at, chalked_lengths, cut, doors, draw, hear, open_house, start_again,
  tool_in_hand,
}
import ./state/speaker { Speaker }

with test_tabs, Speaker = SilentSpeaker {}

test "each house keeps its result" {
  tab = open_house(1)
  cut(tab, 7, 3)
  tab.click("Next house")
  cut(tab, 0, 0)
  tab.reload()
  expect tab.texts(css(".story h2")) == ["The Old Bakery 2 Solder Street"]
  tab.click("Houses")
  expect tab.texts(css(".door small"))[..3] == ["★★☆", "Missed", "To do"]
}

test "starting one house again leaves the others' stars and drawings" {
  tab = open_house(1)
  cut(tab, 7, 3)
  call_at(tab, 3)
  draw(tab, 3, 0, "rr")
  call_at(tab, 2)
  cut(tab, 0, 0)
  start_again(tab)
  tab.reload()
  expect doors(tab)[..3] == ["★★☆", "Missed", "To do"]
  call_at(tab, 3)
  expect chalked_lengths(tab) == ["2"]
}

test "leaving in the middle of a knock takes nothing along, and the drawing waits" {
  tab = open_house(4)
  draw(tab, 0, 3, "rr")
  for button in ["Shut valve 1", "Knock on C", "Houses", "Farther along"] { tab.click(button) }
  tab.click(css(".door b", text: "14"))
  expect tab.count(css(".pipe-end")) == 4 and Speaker.stop.calls.size == 1
  expect tab.count(css(".playhead, .knocked, .shut, .length")) == 0 and tab.is_disabled("Undo")

  for button in ["Houses", "Back"] { tab.click(button) }
  tab.click(css(".door b", text: "4"))
  expect chalked_lengths(tab) == ["2"]
}

test "the street ends" {
  tab = open_house(999)
  cut(tab, 0, 0)
  expect not tab.is_visible("Next house")
  tab.click("Houses")
  expect tab.texts(css(".door b")) == ["997", "998", "999"] and tab.is_disabled("Farther along")
}

test "choosing this house's door changes nothing, and coming back from another starts afresh" {
  tab = open_house(4)
  draw(tab, 0, 3, "rr")
  tab.click("Shut valve 1")
  hear(tab, "Knock on A")
  tab.click("Erase")
  call_at(tab, 4)
  expect tab.count(css(".valve.shut")) == 1
  expect tab.texts(css("#current")) == ["A with valve 1 shut: Differs at 2 m"]
  expect tool_in_hand(tab) == "Erase" and tab.is_enabled("Undo")

  for number in [5, 4] { call_at(tab, number) }
  expect tab.count(css(".valve.shut")) == 0
  expect tool_in_hand(tab) == "Draw" and tab.is_disabled("Undo")
  expect chalked_lengths(tab) == ["2"] and tab.texts(css(".entry .name")) == ["A with valve 1 shut"]
}
