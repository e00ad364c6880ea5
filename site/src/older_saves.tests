// What earlier versions of the page saved still opens. Each save is literal text, so that it can't
// change along with the code.
import test_tabs { TabStorageArea, css, open_tab }
import ./helpers {
  SilentSpeaker, call_at, chalked_lengths, cut, doors, draw, earlier_work_key, hear, open_house,
  practice_note, reload_with, saved_work, shows_hints, start_again, store_work, work_key,
}
import ./rules/helpers as rules_helpers { path }
import ./state/speaker { Speaker }

with test_tabs, Speaker = SilentSpeaker {}

// The page builds its houses in JavaScript, where the rules' own tests don't run.
test "work that an earlier visit saved still fits a built house" {
  (area, key) = each((TabStorageArea.local, earlier_work_key), (TabStorageArea.unsent, work_key))
  tab = open_tab("/")
  tab.store(area, key, """
    \{"last_visited": 7, "jobs": [[7, \{"hints": 1, "cut": null, "drawing": [
      \{"from": \{"column": 1, "row": 2}, "to": \{"column": 1, "row": 3}},
      \{"from": \{"column": 1, "row": 1}, "to": \{"column": 1, "row": 2}}
    ]}]]}
    """)
  tab.reload()
  expect chalked_lengths(tab) == ["2"] and tab.count(css(".hint")) == 1

  draw(tab, 1, 1, "rrrdr")
  draw(tab, 4, 1, "rurrrd")
  draw(tab, 5, 0, "ll")
  cut(tab, 3, 0)
  expect tab.texts(css(".earned")) == ["Found the cap", "Matched every echo"]
}

test "every house that an earlier version saved is carried over, just once" {
  tab = open_tab("/")
  tab.store(:local, earlier_work_key, """
    \{"last_visited": 2, "jobs": [
      [1, \{"hints": 0, "cut": \{"column": 7, "row": 3}, "drawing": []}],
      [2, \{"hints": 1, "cut": null, "drawing": []}]
    ]}
    """)
  tab.reload()
  cut(tab, 4, 5)
  tab.reload()
  tab.click("Houses")
  expect tab.texts(css(".door small"))[..3] == ["★★☆", "★☆☆", "To do"]
}

test "in older work, a cut was the first try and keeps its stars, and hints show what they did" {
  tab = open_tab("/")
  reload_with(tab, """
    \{"last_visited": 6, "jobs": [
      [1, \{"hints": 0, "cut": \{"column": 7, "row": 3}, "drawing": [
        \{"from": \{"column": 2, "row": 3}, "to": \{"column": 3, "row": 3}},
        \{"from": \{"column": 3, "row": 3}, "to": \{"column": 4, "row": 3}},
        \{"from": \{"column": 4, "row": 3}, "to": \{"column": 5, "row": 3}},
        \{"from": \{"column": 5, "row": 3}, "to": \{"column": 6, "row": 3}},
        \{"from": \{"column": 6, "row": 3}, "to": \{"column": 7, "row": 3}}
      ]}],
      [6, \{"hints": 2, "drawing": []}]
    ]}
    """)
  expect shows_hints(tab, [path(0, 0, "ddd"), path(0, 3, "rr")])
  expect not tab.is_visible(practice_note)
  expect doors(tab)[0] == "★★★" and doors(tab)[5] == "To do"

  call_at(tab, 1)
  start_again(tab)
  cut(tab, 0, 0)
  expect doors(tab)[0] == "★★★" and tab.has_text(css("#outcome"), practice_note)
}

test "after older hints, which were only counted, the next one passes over those too" {
  tab = open_house(4)
  store_work(tab, `{"last_visited": 4, "jobs": [[4, {"hints": 2, "drawing": []}]]}`)
  draw(tab, 6, 3, "r")
  tab.click("Hint")
  tab.reload()
  expect shows_hints(tab, [path(0, 3, "rrr"), path(3, 3, "rrr"), path(7, 3, "uu")])

  cut(tab, 0, 0)
  start_again(tab)
  expect shows_hints(tab, [])
}

test "older saved work opens with an empty notebook, and knocking doesn't write to it" {
  work = `{"last_visited": 2, "jobs": [[2, {"hints": 1, "drawing": []}]]}`
  tab = open_tab("/")
  reload_with(tab, work)
  expect tab.count(css(".entry")) == 0 and tab.count(css(".hint")) == 1
  hear(tab, "Knock on A")
  expect tab.count(css(".entry")) == 1 and saved_work(tab) == work
}
