// A finger on the wall draws, so there has to be somewhere else to scroll the page by.
import test_tabs { BrowserTab, css, wait }
import ./helpers { chalked_lengths, open_on_screen }

with test_tabs

fn scrolled(tab: BrowserTab) -> F64 { -tab.bounding_box(css("html")).y }

// Puts a finger `x` pixels from the window's left edge, and slides it straight down, or else up.
fn swipe(tab: BrowserTab, x: F64, down: F64) {
  y = scrolled(tab) + 160.0
  tab.finger_down(css("html"), x, y)
  tab.finger_move(css("html"), x, y + down)
  tab.finger_up()
}

fn center_wall(tab: BrowserTab, height: Int) {
  wall = tab.bounding_box(css("#board"))
  tab.scroll_by(css("#board"), 0.0, wall.y + (wall.height - F64(height)) / 2.0)
  wait(1s)
}

fn is_in_window(tab: BrowserTab, part: Str, height: Int) -> Bool {
  box = tab.bounding_box(css(part))
  box.y >= 0.0 and box.y + box.height <= F64(height)
}

test "on a small phone on its side, swipes reach the tools, the advice and the trace" {
  set_time_limit(120s)
  (width, height) = each((568, 320), (640, 360), (667, 375))
  tab = open_on_screen(2, width, height)
  center_wall(tab, height)

  for (part, way) in [
    ("[aria-label=Undo]", -1.0), ("#advice", -1.0), ("#trace", -1.0), ("h1", 1.0),
  ] {
    for _ in 0..15 {
      if is_in_window(tab, part, height) { break }
      swipe(tab, 20.0, way * 60.0)
    }

    expect is_in_window(tab, part, height)
  }

  expect chalked_lengths(tab) == [] and tab.is_disabled("Undo")
  center_wall(tab, height)
  tab.finger_down(css("#board"), 120.0, 240.0)
  tab.finger_move(css("#board"), 600.0, 240.0)
  tab.finger_up()
  expect chalked_lengths(tab) == ["8"]
}
