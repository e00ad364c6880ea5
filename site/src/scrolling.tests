// A finger on the wall draws, so there has to be somewhere else to scroll the page by.
import test_tabs { BrowserTab, css, wait }
import ./helpers { chalked_lengths, is_inside_window, open_on_screen, put_finger, slide_finger }

with test_tabs

fn scrolled(tab: BrowserTab) -> F64 { -tab.bounding_box(css("html")).y }

// Puts a finger `x` pixels from the window's left edge, and slides it straight down, or else up.
fn swipe(tab: BrowserTab, x: F64, down: F64) {
  y = scrolled(tab) + 160.0
  tab.finger_down(css("html"), x, y)
  tab.finger_move(css("html"), x, y + down)
  tab.finger_up()
}

fn center_wall(tab: BrowserTab, height: Int) {
  wall = tab.bounding_box(css("#board"))
  tab.scroll_by(css("#board"), 0.0, wall.y + (wall.height - F64(height)) / 2.0)
  wait(1s)
}

test "on a small phone on its side, swipes reach the tools, the advice and the trace" {
  set_time_limit(120s)
  (width, height) = each((568, 320), (640, 360), (667, 375))
  tab = open_on_screen(2, width, height, :touch)
  center_wall(tab, height)

  for (part, way) in [
    ("[aria-label=Undo]", -1.0), ("#advice", -1.0), ("#trace", -1.0), ("h1", 1.0),
  ] {
    // The browser keeps back some of each swipe, and more when it's busy, so this asks for half.
    while not is_inside_window(tab, css(part), width, height) {
      before = scrolled(tab)
      swipe(tab, 20.0, way * 60.0)
      expect way * (before - scrolled(tab)) >= 30.0
        or is_inside_window(tab, css(part), width, height)
    }
  }

  expect chalked_lengths(tab) == [] and tab.is_disabled("Undo")
  center_wall(tab, height)
  put_finger(tab, 1.0, 2.0)
  slide_finger(tab, 9.0, 2.0)
  tab.finger_up()
  expect chalked_lengths(tab) == ["8"]
}

// These are the smallest window, some phones, and the widths at which the layout changes.
test "in any window, a strip 40 px across scrolls the page past the wall, and leaves no mark" {
  set_time_limit(120s)
  (width, height) =
    each((568, 320), (568, 700), (640, 360), (740, 320), (896, 320), (897, 320), (1201, 320))
  tab = open_on_screen(2, width, height, :touch)
  last_stop = tab.bounding_box(css("html")).height - F64(height)
  wall = tab.bounding_box(css("#board"))

  // The strip is along the window's right edge, and is tried at both of its own edges.
  while scrolled(tab) < min(wall.y + wall.height, last_stop - 1.0) {
    for inset in [1.0, 40.0] {
      before = scrolled(tab)
      swipe(tab, F64(width) - inset, -100.0)
      expect scrolled(tab) >= min(before + 50.0, last_stop - 1.0)
    }
  }

  expect chalked_lengths(tab) == [] and tab.is_disabled("Undo") and tab.count(css(".knocked")) == 0
}
