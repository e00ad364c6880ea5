// How today's work is saved, and what happens if it can't be read.
import test_tabs { TabStorageArea, css, open_tab, wait }
import ./helpers {
  call_at, chalked_lengths, cut, doors, draw, earlier_work_key, open_house, saved_work, shows_hints,
  start_again, store_work, work_key,
}
import ./rules/helpers as rules_helpers { path }

with test_tabs

const unreadable = "Your saved work couldn't be read. It has been set aside, and you can play on."

test "work is saved as just this text, and is read back from it" {
  work = [
    `{"last_visited":4,"jobs":[[4,{"drawing":[{"from":{"column":0,"row":3},"to":{"column":1,"row":3}},`,
    `{"from":{"column":1,"row":3},"to":{"column":2,"row":3}},`,
    `{"from":{"column":2,"row":3},"to":{"column":3,"row":3}}],`,
    `"hints":1,"picked":[1],"earlier_best":2}],`,
    `[1,{"drawing":[],"hints":0,"picked":[],"cut":{"column":7,"row":3}}]]}`,
  ].join("")

  tab = open_house(4)
  cut(tab, 3, 0)
  start_again(tab)
  draw(tab, 0, 3, "rrr")
  tab.click("Hint")
  call_at(tab, 1)
  cut(tab, 7, 3)
  call_at(tab, 4)
  expect saved_work(tab) == work

  tab.reload()
  expect chalked_lengths(tab) == ["3"] and shows_hints(tab, [path(3, 3, "rrr")])
  expect tab.is_visible(css(".practice")) and doors(tab)[..4] == ["★★☆", "To do", "To do", "★★☆"]
}

// A browser that's killed undoes up to a minute of writes to `:local`.
test "a drawing and a cut outlast a browser that's killed" {
  tab = open_house(1)
  on_disk = Map.of(tab.stored_keys(:local), key => (key, tab.stored(:local, key)))
  draw(tab, 2, 3, "rrrrr")
  cut(tab, 7, 3)
  for key in tab.stored_keys(:local) {
    tab.store(:local, key, on_disk.get(key) else none, is_heard: false)
  }

  tab.reload()
  expect tab.count(css(".earned")) == 3
}

test "saved work that can't be read gives a fresh start" {
  tab = open_house(1000)
  expect tab.texts(css(".story h2")) == ["Wren Cottage 1 Solder Street"]
}

test "saved work that's cut short is set aside, with a message that stays until it's dismissed" {
  tab = open_house(2)
  draw(tab, 1, 2, "rrr")
  whole = saved_work(tab) else panic("nothing was saved")
  half = whole.first_bytes(whole.size / 2)
  tab.store(:unsent, work_key, half, is_heard: false)
  tab.reload()
  expect tab.is_visible(unreadable)
  wait(1m)
  expect tab.is_visible(unreadable)

  tab.click("Dismiss")
  draw(tab, 2, 3, "rr")
  expect not tab.is_visible(unreadable)
  tab.reload()
  expect chalked_lengths(tab) == ["2"] and not tab.is_visible(unreadable)
  expect tab.stored(:unsent, "{work_key}.unread") == half
}

test "the message is for just the work that can't be read, whichever version saved it" {
  (area, key) = each((TabStorageArea.local, earlier_work_key), (TabStorageArea.unsent, work_key))
  (text, is_readable) = each(
    (`{}`, true),
    (`{"jobs": [[1, {"hints": 0, "drawing": []}]]}`, true),
    (`{"jobs": [[1, {"hints": 0, "dra`, false),
    (`{"jobs": [[1, {"hints": -1, "drawing": []}]]}`, false),
    (`{"last_visited": 1000}`, false),
    (`null`, false),
    ("", false),
  )

  tab = open_tab("/")
  expect not tab.is_visible(unreadable)
  tab.store(area, key, text, is_heard: false)
  tab.reload()
  expect tab.is_visible(unreadable) == not is_readable

  // Playing on doesn't dismiss it, but it isn't shown again once there's new work to read.
  draw(tab, 2, 3, "rr")
  expect tab.is_visible(unreadable) == not is_readable
  tab.reload()
  expect chalked_lengths(tab) == ["2"] and not tab.is_visible(unreadable)
  if not is_readable {
    expect tab.stored(area, if area == :local { key } else { "{key}.unread" }) == text
  }
}

test "the message also comes if the work is spoiled while the page is open" {
  tab = open_house(1)
  draw(tab, 2, 3, "rr")
  expect not tab.is_visible(unreadable)
  store_work(tab, `{"jobs": [[1,`)
  expect tab.is_visible(unreadable)
}
