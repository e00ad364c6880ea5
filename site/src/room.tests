// What's in view together, on a phone and on a laptop.
import test_tabs { BrowserTab, css, wait }
import ./helpers {
  Pointer, SilentSpeaker, call_at, cut, draw, hear, is_on_first_screen, open_on_screen, reload_with,
  start_again, strike_every_knock, take_hints,
}
import ./state/speaker { Speaker }

with test_tabs, Speaker = SilentSpeaker {}

test "the wall, the count, the knock's result and the advice are in view together" {
  set_time_limit(120s)
  (width, height) = each((390, 800), (1280, 760))

  // This house has the longest story, and practice adds to it.
  tab = open_on_screen(3, width, height, :mouse)
  hear(tab, "Knock on A")
  cut(tab, 0, 0)
  for part in ["#board", "#count", "#current"] { expect is_on_first_screen(tab, part, height) }
  start_again(tab)
  tab.click("Knock on A")
  for part in ["#board", "#count", "#current", "#advice"] {
    expect is_on_first_screen(tab, part, height)
  }
}

test "the house, the trace and the advice fit a laptop together, and the page fits a phone" {
  tab = open_on_screen(6, 1280, 720, :mouse)
  is_practice = each(false, true)
  if is_practice {
    cut(tab, 1, 0)
    start_again(tab)
  }

  for part in ["#board", ".toolbar", "#trace", "#advice"] {
    expect is_on_first_screen(tab, part, 720)
  }

  tab.resize(360, 740)
  expect not tab.overflows_horizontally(css("html"))
}

test "new lines move neither the wall nor the big trace, and nothing is cut off" {
  set_time_limit(120s)
  (width, height) = each((360, 740), (390, 800), (1024, 768), (1280, 760))
  tab = open_on_screen(6, width, height, :mouse)
  before = tab.bounding_boxes(css("#board, #trace"))
  strike_every_knock(tab)
  expect tab.bounding_boxes(css("#board, #trace")) == before
  wait(5s)
  expect tab.count(css(".entry .result")) == 16 and tab.count(css(".valve-note")) == 10
  expect tab.bounding_boxes(css("#board, #trace")) == before
  expect not tab.overflows_horizontally(css("html, #tally, #notebook, .entry"))
  for part in ["#count", "#current"] { expect is_on_first_screen(tab, part, height) }
}

test "the tools fit on one row, with a mouse or a touch screen, and leave the rest in view" {
  set_time_limit(120s)
  (width, height) = each((360, 740), (390, 800), (1280, 760))
  tab = open_on_screen(8, width, height, each(Pointer.all))
  hear(tab, "Knock on A")
  take_hints(tab, 8)
  tab.click("Chalk the hints")

  boxes = tab.bounding_boxes(css(".toolbar > *"))
  expect boxes.size == 7 and not tab.overflows_horizontally(css("html, .toolbar"))
  for i in 1..boxes.size { expect boxes[i].x >= boxes[i - 1].x + boxes[i - 1].width }

  // None is too small to hit.
  expect boxes.all(box => box.width >= 28.0 and box.height >= 32.0)
  for part in ["#board", ".toolbar", "#count", "#current", "#advice"] {
    expect is_on_first_screen(tab, part, height)
  }
}

// A practice try adds a note to the house's story.
fn reload_in_practice(tab: BrowserTab, number: Int) {
  practice = `{"hints": 0, "drawing": [], "earlier_best": 0}`
  reload_with(tab, "\{\"last_visited\": {number}, \"jobs\": [[{number}, {practice}]]}")
  expect tab.is_visible(css(".practice"))
}

// How far the advice's last line or button reaches below the top of its panel.
fn depth_of_advice(tab: BrowserTab) -> F64 {
  last = tab.bounding_box(css("#advice > :last-child"))
  last.y + last.height - tab.bounding_box(css("#advice")).y
}

test "the longest advice fits with every story, in practice, and never moves the trace" {
  set_time_limit(120s)
  (width, height) = each((390, 800), (1280, 760))
  tab = open_on_screen(7, width, height, each(Pointer.all))
  reload_in_practice(tab, 7)
  trace_before = tab.bounding_box(css("#trace"))

  // No advice has more causes than this. Its first sentence could be a little longer, so there has
  // to be room for another line.
  for (column, row, steps) in [(8, 0, "lllll"), (5, 0, "dllll"), (4, 1, "dr")] {
    draw(tab, column, row, steps)
  }

  tab.click("Shut valve 1")
  hear(tab, "Knock on B")
  expect tab.has_text(
    css("#advice p"),
    "branch it. Or check the shut valve at that distance. Or look for a tee",
  )
  expect tab.bounding_box(css("#trace")) == trace_before
  for part in ["#board", "#count", "#current", "#advice"] {
    expect is_on_first_screen(tab, part, height)
  }

  // On a phone the panel doesn't grow with its words.
  needed = depth_of_advice(tab) + tab.bounding_box(css("#advice h3")).height
  if width == 390 { expect needed <= tab.bounding_box(css("#advice")).height }

  // This is the one kind of advice that has a button.
  call_at(tab, 4)
  draw(tab, 0, 3, "rrrrrr")
  draw(tab, 3, 3, "uuu")
  tab.click("Shut valve 1")
  hear(tab, "Knock on A")
  expect tab.is_visible("Try that knock") and depth_of_advice(tab) <= needed

  // Between them, these have every story, and every number of ends and valves.
  for number in 1..=11 {
    reload_in_practice(tab, number)
    tab.click("Knock on A")
    for part in ["#board", "#count", "#current"] { expect is_on_first_screen(tab, part, height) }
    top = tab.bounding_box(css("#advice")).y - tab.bounding_box(css(".page")).y
    expect top + needed <= F64(height)
  }
}

test "after a practice cut, the count and the last word are in view with a touch screen" {
  set_time_limit(120s)
  (width, height) = each((390, 800), (1280, 760))
  tab = open_on_screen(3, width, height, :touch)
  cut(tab, 0, 0)
  start_again(tab)
  hear(tab, "Knock on A")

  // This is a live pipe, which has the longest headline.
  cut(tab, 5, 0)
  for part in ["#board", "#count", "#current", ".bench > .panel"] {
    expect is_on_first_screen(tab, part, height)
  }
}
