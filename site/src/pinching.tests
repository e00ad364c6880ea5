// Two fingers zoom and move the page, and leave the work alone.
import test_tabs { BrowserTab, css, wait }
import ./helpers { SilentSpeaker, chalked_lengths, draw, open_on_screen, put_finger, slide_finger }
import ./state/speaker { Speaker }

with test_tabs, Speaker = SilentSpeaker {}

fn chalk_from_a_to_b(tab: BrowserTab) {
  put_finger(tab, 1.0, 2.0)
  slide_finger(tab, 9.0, 2.0)
  tab.finger_up()
}

fn pinch(tab: BrowserTab) {
  put_finger(tab, 4.0, 2.0)
  put_finger(tab, 5.0, 2.0, finger: 2)
  slide_finger(tab, 2.0, 2.0)
  slide_finger(tab, 8.0, 2.0, finger: 2)
  for finger in [1, 2] { tab.finger_up(finger: finger) }
}

test "a pinch rubs nothing out" {
  tab = open_on_screen(2, 390, 800, :touch)
  chalk_from_a_to_b(tab)
  tab.click("Erase")
  pinch(tab)
  expect chalked_lengths(tab) == ["8"]
}

test "a pinch chalks nothing" {
  tab = open_on_screen(2, 390, 800, :touch)
  pinch(tab)
  expect chalked_lengths(tab) == [] and tab.is_disabled("Undo")
}

test "a second finger drops the stroke, and the first draws no more until it has lifted" {
  tab = open_on_screen(2, 390, 800, :touch)
  put_finger(tab, 1.0, 2.0)
  slide_finger(tab, 4.0, 2.0)
  expect chalked_lengths(tab) == ["3"]
  put_finger(tab, 6.0, 4.0, finger: 2)
  expect chalked_lengths(tab) == []
  tab.finger_up(finger: 2)
  slide_finger(tab, 9.0, 2.0)
  tab.finger_up()
  wait(1s)
  expect chalked_lengths(tab) == [] and tab.count(css(".entry")) == 0

  chalk_from_a_to_b(tab)
  expect chalked_lengths(tab) == ["8"]
}

// In house 4, with a line chalked from A to the valve.
type Place = line | bare_wall | end | valve | title

fn land(tab: BrowserTab, finger: Int, place: Place) {
  match place {
    :line => put_finger(tab, 2.5, 3.0, finger: finger)
    :bare_wall => put_finger(tab, 3.0, 1.5, finger: finger)
    :end => put_finger(tab, 0.0, 3.0, finger: finger)
    :valve => put_finger(tab, 6.0, 3.0, finger: finger)
    :title => tab.finger_down(css("h1"), 80.0, 10.0, finger: finger)
  }
}

fn is_untouched(tab: BrowserTab) -> Bool {
  chalked_lengths(tab) == ["6"] and tab.count(css(".knocked, .shut, .entry, .aim, dialog")) == 0
}

test "a touch that has had two fingers does nothing, wherever they land and however they lift" {
  set_time_limit(120s)
  tool = each("Draw", "Erase", "Cut")
  (lifted, kept) = each((1, 2), (2, 1))
  tab = open_on_screen(4, 390, 800, :touch)
  draw(tab, 0, 3, "rrrrrr")
  tab.click(tool)

  for i, first in Place.all {
    for ending, ending_name in ["lift", "slide", "land again"] {
      land(tab, 1, first)
      land(tab, 2, Place.all[(i + ending + 1) % Place.all.size])
      tab.finger_up(finger: lifted)
      if ending_name == "slide" { slide_finger(tab, 5.0, 3.0, finger: kept) }
      if ending_name == "land again" { land(tab, lifted, :line) }
      expect is_untouched(tab)
      tab.finger_up(finger: kept)
      if ending_name == "land again" { tab.finger_up(finger: lifted) }
      expect is_untouched(tab)
    }
  }

  // Once they've all lifted, one finger works again.
  land(tab, 1, :line)
  tab.finger_up()
  expect not is_untouched(tab)
}

test "a second finger drops a stroke even if it lands off the wall" {
  tab = open_on_screen(2, 390, 800, :touch)
  put_finger(tab, 1.0, 2.0)
  slide_finger(tab, 4.0, 2.0)
  land(tab, 2, :title)
  for finger in [1, 2] { tab.finger_up(finger: finger) }
  expect chalked_lengths(tab) == [] and tab.is_disabled("Undo")
}
