import test_tabs { wait }
import ./helpers { chalked_lengths, draw, open_house }

with test_tabs

const work_key = "knock-on-the-pipes.work"
const unreadable = "Your saved work couldn't be read. It has been set aside, and you can play on."

test "saved work that's cut short is set aside, with a message that stays until it's dismissed" {
  tab = open_house(2)
  draw(tab, 1, 2, "rrr")
  whole = tab.stored(:unsent, work_key) else panic("nothing was saved")
  half = whole.first_bytes(whole.size / 2)
  tab.store(:unsent, work_key, half, is_heard: false)
  tab.reload()
  expect tab.is_visible(unreadable)
  wait(1m)
  expect tab.is_visible(unreadable)

  tab.click("Dismiss")
  draw(tab, 2, 3, "rr")
  expect not tab.is_visible(unreadable)
  tab.reload()
  expect chalked_lengths(tab) == ["2"] and not tab.is_visible(unreadable)
  expect tab.stored(:unsent, "{work_key}.unread") == half
}
