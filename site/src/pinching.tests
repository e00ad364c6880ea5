// Two fingers zoom and move the page, and leave the work alone.
import test_tabs { BrowserTab, css, wait }
import ./helpers { SilentSpeaker, chalked_lengths, open_on_screen }
import ./state/speaker { Speaker }

with test_tabs, Speaker = SilentSpeaker {}

fn put(tab: BrowserTab, finger: Int, column: F64, row: F64) {
  tab.finger_down(css("#board"), 60.0 + 60.0 * column, 120.0 + 60.0 * row, finger: finger)
}

fn slide(tab: BrowserTab, finger: Int, column: F64, row: F64) {
  tab.finger_move(css("#board"), 60.0 + 60.0 * column, 120.0 + 60.0 * row, finger: finger)
}

fn chalk_from_a_to_b(tab: BrowserTab) {
  put(tab, 1, 1.0, 2.0)
  slide(tab, 1, 9.0, 2.0)
  tab.finger_up()
}

fn pinch(tab: BrowserTab) {
  put(tab, 1, 4.0, 2.0)
  put(tab, 2, 5.0, 2.0)
  slide(tab, 1, 2.0, 2.0)
  slide(tab, 2, 8.0, 2.0)
  for finger in [1, 2] { tab.finger_up(finger: finger) }
}

test "a pinch rubs nothing out" {
  tab = open_on_screen(2, 390, 800)
  chalk_from_a_to_b(tab)
  tab.click("Erase")
  pinch(tab)
  expect chalked_lengths(tab) == ["8"]
}

test "a pinch chalks nothing" {
  tab = open_on_screen(2, 390, 800)
  pinch(tab)
  expect chalked_lengths(tab) == [] and tab.is_disabled("Undo")
}

test "a second finger drops the stroke, and the first draws no more until it has lifted" {
  tab = open_on_screen(2, 390, 800)
  put(tab, 1, 1.0, 2.0)
  slide(tab, 1, 4.0, 2.0)
  expect chalked_lengths(tab) == ["3"]
  put(tab, 2, 6.0, 4.0)
  expect chalked_lengths(tab) == []
  tab.finger_up(finger: 2)
  slide(tab, 1, 9.0, 2.0)
  tab.finger_up()
  wait(1s)
  expect chalked_lengths(tab) == [] and tab.count(css(".entry")) == 0

  chalk_from_a_to_b(tab)
  expect chalked_lengths(tab) == ["8"]
}
