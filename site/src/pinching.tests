// Two fingers zoom and move the page, and leave the work alone.
import test_tabs { BrowserTab, css, wait }
import ./helpers { SilentSpeaker, chalked_lengths, draw, open_on_screen }
import ./state/speaker { Speaker }

with test_tabs, Speaker = SilentSpeaker {}

fn put(tab: BrowserTab, finger: Int, column: F64, row: F64) {
  tab.finger_down(css("#board"), 60.0 + 60.0 * column, 120.0 + 60.0 * row, finger: finger)
}

fn slide(tab: BrowserTab, finger: Int, column: F64, row: F64) {
  tab.finger_move(css("#board"), 60.0 + 60.0 * column, 120.0 + 60.0 * row, finger: finger)
}

fn chalk_from_a_to_b(tab: BrowserTab) {
  put(tab, 1, 1.0, 2.0)
  slide(tab, 1, 9.0, 2.0)
  tab.finger_up()
}

fn pinch(tab: BrowserTab) {
  put(tab, 1, 4.0, 2.0)
  put(tab, 2, 5.0, 2.0)
  slide(tab, 1, 2.0, 2.0)
  slide(tab, 2, 8.0, 2.0)
  for finger in [1, 2] { tab.finger_up(finger: finger) }
}

test "a pinch rubs nothing out" {
  tab = open_on_screen(2, 390, 800)
  chalk_from_a_to_b(tab)
  tab.click("Erase")
  pinch(tab)
  expect chalked_lengths(tab) == ["8"]
}

test "a pinch chalks nothing" {
  tab = open_on_screen(2, 390, 800)
  pinch(tab)
  expect chalked_lengths(tab) == [] and tab.is_disabled("Undo")
}

test "a second finger drops the stroke, and the first draws no more until it has lifted" {
  tab = open_on_screen(2, 390, 800)
  put(tab, 1, 1.0, 2.0)
  slide(tab, 1, 4.0, 2.0)
  expect chalked_lengths(tab) == ["3"]
  put(tab, 2, 6.0, 4.0)
  expect chalked_lengths(tab) == []
  tab.finger_up(finger: 2)
  slide(tab, 1, 9.0, 2.0)
  tab.finger_up()
  wait(1s)
  expect chalked_lengths(tab) == [] and tab.count(css(".entry")) == 0

  chalk_from_a_to_b(tab)
  expect chalked_lengths(tab) == ["8"]
}

// In house 4, with a line chalked from A to the valve.
type Place = line | bare_wall | end | valve | title

fn land(tab: BrowserTab, finger: Int, place: Place) {
  match place {
    :line => put(tab, finger, 2.5, 3.0)
    :bare_wall => put(tab, finger, 3.0, 1.5)
    :end => put(tab, finger, 0.0, 3.0)
    :valve => put(tab, finger, 6.0, 3.0)
    :title => tab.finger_down(css("h1"), 80.0, 10.0, finger: finger)
  }
}

fn is_untouched(tab: BrowserTab) -> Bool {
  chalked_lengths(tab) == ["6"] and tab.count(css(".knocked, .shut, .entry, .aim, dialog")) == 0
}

test "a touch that has had two fingers does nothing, wherever they land and however they lift" {
  set_time_limit(120s)
  tool = each("Draw", "Erase", "Cut")
  (lifted, kept) = each((1, 2), (2, 1))
  tab = open_on_screen(4, 390, 800)
  draw(tab, 0, 3, "rrrrrr")
  tab.click(tool)

  for i, first in Place.all {
    for ending, ending_name in ["lift", "slide", "land again"] {
      land(tab, 1, first)
      land(tab, 2, Place.all[(i + ending + 1) % Place.all.size])
      tab.finger_up(finger: lifted)
      if ending_name == "slide" { slide(tab, kept, 5.0, 3.0) }
      if ending_name == "land again" { land(tab, lifted, :line) }
      expect is_untouched(tab)
      tab.finger_up(finger: kept)
      if ending_name == "land again" { tab.finger_up(finger: lifted) }
      expect is_untouched(tab)
    }
  }

  // Once they've all lifted, one finger works again.
  land(tab, 1, :line)
  tab.finger_up()
  expect not is_untouched(tab)
}

test "a second finger drops a stroke even if it lands off the wall" {
  tab = open_on_screen(2, 390, 800)
  put(tab, 1, 1.0, 2.0)
  slide(tab, 1, 4.0, 2.0)
  land(tab, 2, :title)
  for finger in [1, 2] { tab.finger_up(finger: finger) }
  expect chalked_lengths(tab) == [] and tab.is_disabled("Undo")
}
