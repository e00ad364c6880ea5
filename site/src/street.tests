import test_tabs { TabStorageArea, css, open_tab }
import ./helpers {
  SilentSpeaker, call_at, chalked_lengths, cut, doors, draw, earlier_work_key, hear, open_house,
  start_again, tool_in_hand, work_key,
}
import ./state/speaker { Speaker }

with test_tabs, Speaker = SilentSpeaker {}

test "each house keeps its result" {
  tab = open_house(1)
  cut(tab, 7, 3)
  tab.click("Next house")
  cut(tab, 0, 0)
  tab.reload()
  expect tab.texts(css(".story h2")) == ["The Old Bakery 2 Solder Street"]
  tab.click("Houses")
  expect tab.texts(css(".door small"))[..3] == ["★★☆", "Missed", "To do"]
}

test "starting one house again leaves the others' stars and drawings" {
  tab = open_house(1)
  cut(tab, 7, 3)
  call_at(tab, 3)
  draw(tab, 3, 0, "rr")
  call_at(tab, 2)
  cut(tab, 0, 0)
  start_again(tab)
  tab.reload()
  expect doors(tab)[..3] == ["★★☆", "Missed", "To do"]
  call_at(tab, 3)
  expect chalked_lengths(tab) == ["2"]
}

test "leaving in the middle of a knock takes nothing along, and the drawing waits" {
  tab = open_house(4)
  draw(tab, 0, 3, "rr")
  for button in ["Shut valve 1", "Knock on C", "Houses", "Farther along"] { tab.click(button) }
  tab.click(css(".door b", text: "14"))
  expect tab.count(css(".pipe-end")) == 4 and Speaker.stop.calls.size == 1
  expect tab.count(css(".playhead, .knocked, .shut, .length")) == 0 and tab.is_disabled("Undo")

  for button in ["Houses", "Back"] { tab.click(button) }
  tab.click(css(".door b", text: "4"))
  expect chalked_lengths(tab) == ["2"]
}

test "the street ends" {
  tab = open_house(999)
  cut(tab, 0, 0)
  expect not tab.is_visible("Next house")
  tab.click("Houses")
  expect tab.texts(css(".door b")) == ["997", "998", "999"] and tab.is_disabled("Farther along")
}

// The page builds its houses in JavaScript, where the rules' own tests don't run.
test "work that an earlier visit saved still fits a built house" {
  (area, key) = each((TabStorageArea.local, earlier_work_key), (TabStorageArea.unsent, work_key))
  tab = open_tab("/")
  tab.store(area, key, """
    \{"last_visited": 7, "jobs": [[7, \{"hints": 1, "cut": null, "drawing": [
      \{"from": \{"column": 1, "row": 2}, "to": \{"column": 1, "row": 3}},
      \{"from": \{"column": 1, "row": 1}, "to": \{"column": 1, "row": 2}}
    ]}]]}
    """)
  tab.reload()
  expect chalked_lengths(tab) == ["2"] and tab.count(css(".hint")) == 1

  draw(tab, 1, 1, "rrrdr")
  draw(tab, 4, 1, "rurrrd")
  draw(tab, 5, 0, "ll")
  cut(tab, 3, 0)
  expect tab.texts(css(".earned")) == ["Found the cap", "Matched every echo"]
}

test "every house that an earlier version saved is carried over, just once" {
  tab = open_tab("/")
  tab.store(:local, earlier_work_key, """
    \{"last_visited": 2, "jobs": [
      [1, \{"hints": 0, "cut": \{"column": 7, "row": 3}, "drawing": []}],
      [2, \{"hints": 1, "cut": null, "drawing": []}]
    ]}
    """)
  tab.reload()
  cut(tab, 4, 5)
  tab.reload()
  tab.click("Houses")
  expect tab.texts(css(".door small"))[..3] == ["★★☆", "★☆☆", "To do"]
}

// A browser that's killed undoes up to a minute of writes to `:local`.
test "a drawing and a cut outlast a browser that's killed" {
  tab = open_house(1)
  on_disk = Map.of(tab.stored_keys(:local), key => (key, tab.stored(:local, key)))
  draw(tab, 2, 3, "rrrrr")
  cut(tab, 7, 3)
  for key in tab.stored_keys(:local) {
    tab.store(:local, key, on_disk.get(key) else none, is_heard: false)
  }

  tab.reload()
  expect tab.count(css(".earned")) == 3
}

test "choosing this house's door changes nothing, and coming back from another starts afresh" {
  tab = open_house(4)
  draw(tab, 0, 3, "rr")
  tab.click("Shut valve 1")
  hear(tab, "Knock on A")
  tab.click("Erase")
  call_at(tab, 4)
  expect tab.count(css(".valve.shut")) == 1
  expect tab.texts(css("#current")) == ["A with valve 1 shut: Differs at 2 m"]
  expect tool_in_hand(tab) == "Erase" and tab.is_enabled("Undo")

  for number in [5, 4] { call_at(tab, number) }
  expect tab.count(css(".valve.shut")) == 0
  expect tool_in_hand(tab) == "Draw" and tab.is_disabled("Undo")
  expect chalked_lengths(tab) == ["2"] and tab.texts(css(".entry .name")) == ["A with valve 1 shut"]
}
