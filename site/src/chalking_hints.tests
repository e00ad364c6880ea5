import test_tabs { BrowserTab, css, wait }
import ./helpers {
  SilentSpeaker, call_at, chalked_lengths, cut, doors, drag, draw, hear, open_house, point_at,
  results, shows_hints, spikes, start_again, strike_every_knock, take_hints,
}
import ./rules/grid { Spot }
import ./rules/helpers as rules_helpers { laid, path }
import ./state/speaker { Speaker }
import ./views/geometry { path_of }

with test_tabs, Speaker = SilentSpeaker {}

const button = "Chalk the hints"

fn chalk_line(tab: BrowserTab) -> Text {
  tab.attribute(css(".chalk .line"), "d") else panic("the chalk has no path")
}

// Whether the drawing has just the pipes along these paths, in any order.
fn is_drawn(tab: BrowserTab, paths: [List<Spot>]) -> Bool {
  chalk_line(tab).split('M').list().sorted()
    == path_of(laid(paths).pipes).split('M').list().sorted()
}

test "a hint chalks nothing until the button is pressed, which asks nothing and takes no hint" {
  run = path(1, 2, "rrr")
  tab = open_house(2)
  expect tab.is_disabled(button) and tab.attribute(button, "data-tip") == button
  take_hints(tab, 1)
  expect is_drawn(tab, []) and not tab.is_disabled(button)

  tab.click(button)
  expect tab.count(css("dialog, .toast")) == 0 and is_drawn(tab, [run])
  expect tab.is_disabled(button) and shows_hints(tab, [run]) and not tab.is_disabled("Hint")
  tab.click("Undo")
  expect is_drawn(tab, []) and not tab.is_disabled(button)
  tab.click("Redo")
  expect is_drawn(tab, [run])
}

test "chalked hints count toward the stars, and the button goes with the cut" {
  tab = open_house(2)
  for end in ["A", "B"] { hear(tab, "Knock on {end}") }
  take_hints(tab, 2)
  tab.click(button)
  expect is_drawn(tab, [path(1, 2, "rrrrrrrr")]) and chalked_lengths(tab) == ["8"]
  expect results(tab) == ["Differs at 3 m", "Differs at 5 m"]

  draw(tab, 4, 2, "ddd")
  expect tab.texts(css("#count")) == ["2 of 2 match, none untried"]
  cut(tab, 4, 5)
  expect tab.count(css(".earned")) == 2 and not tab.is_visible(button)
  start_again(tab)
  expect tab.is_visible(button) and tab.is_disabled(button)
}

test "the player's chalk stays, the echoes follow at once, and one Undo takes back every run" {
  tab = open_house(4)
  draw(tab, 0, 3, "r")
  draw(tab, 3, 3, "uuu")
  tab.click("Shut valve 1")
  hear(tab, "Knock on A")
  expect results(tab) == ["Differs at 1 m"]
  before = chalk_line(tab)

  take_hints(tab, 3)
  tab.click(button)
  expect is_drawn(tab, [path(0, 3, "rrrrrrr"), path(3, 3, "uuu")])
  expect results(tab) == ["Matches"] and Speaker.play.calls.size == 1
  expect spikes(tab, "drawing") == spikes(tab, "wall")
  expect not tab.has_text(css("#advice"), "The first difference")

  tab.click("Undo")
  expect is_drawn(tab, [path(0, 3, "r"), path(3, 3, "uuu")]) and chalk_line(tab) == before
  expect results(tab) == ["Differs at 1 m"] and tab.has_text(css("#advice"), "The first difference")
}

test "only the run that was shown is chalked, even with the cloth in hand, and it can be rubbed out" {
  tab = open_house(6)
  draw(tab, 0, 0, "ddd")
  take_hints(tab, 1)
  tab.click("Erase")
  draw(tab, 0, 0, "ddd")
  tab.click(button)
  expect is_drawn(tab, [path(0, 3, "rr")]) and tab.attribute("Erase", "aria-pressed") == "true"
  expect tab.is_disabled(button)
  draw(tab, 1, 3, "r")
  expect is_drawn(tab, [path(0, 3, "r")]) and not tab.is_disabled(button)
}

test "all eight of a house's hints are chalked and saved, and the capped branch isn't" {
  tab = open_house(8)
  hear(tab, "Knock on A")
  take_hints(tab, 8)
  tab.click(button)
  chalked = chalk_line(tab)
  expect chalked.split('M').list().size - 1 == 22 and results(tab) == ["Differs at 9 m"]
  for pipe in laid([path(4, 0, "lll")]).pipes { expect not chalked.contains(path_of([pipe])) }

  tab.reload()
  expect chalk_line(tab) == chalked and tab.is_disabled(button) and doors(tab)[7] == "To do"
}

test "one tab can chalk another's hint by keyboard, and no other house changes" {
  (first, second) = (open_house(3), open_house(3))
  take_hints(first, 1)
  second.press_in(button, each("enter", "space"))
  for tab in [first, second] {
    expect is_drawn(tab, [path(3, 0, "rrrdd")]) and tab.is_disabled(button)
  }

  call_at(first, 2)
  expect is_drawn(first, []) and first.is_disabled(button)
}

test "a press leaves any tool in hand, and a knock goes on sounding" {
  tool = each("Draw", "Erase", "Cut")
  tab = open_house(2)
  take_hints(tab, 1)
  tab.click(tool)
  tab.click("Knock on A")
  wait(1s)
  tab.click(button)
  expect is_drawn(tab, [path(1, 2, "rrr")]) and tab.attribute(tool, "aria-pressed") == "true"
  expect Speaker.play.calls.size == 1 and Speaker.stop.calls.size == 0
  expect tab.texts(css("#current")) == ["A: Listening…"]
}

test "chalk that's in the way stays, the rest is chalked, and the page says why" {
  // In the Laundry, these leave no room at A, at the valve and at the first tee.
  (column, row, steps, added, reason) = each(
    (0, 3, "u", [(1, "rrrrr")].list(), "An exposed end has just one pipe."),
    (6, 2, "dr", [(0, "rrrrr")].list(), "A valve has just two pipes."),
    (3, 2, "dd", [(0, "rrr"), (4, "rr")].list(), "No more than three pipes can meet."),
  )

  own = path(column, row, steps)
  tab = open_house(4)
  draw(tab, column, row, steps)
  take_hints(tab, 2)

  // The second press has nothing to add, so it's no step for Undo.
  for _ in 0..2 {
    tab.click(button)
    expect is_drawn(tab, added.map(((start, along)) => path(start, 3, along)) + [own])
    expect tab.is_visible("Your own chalk is in the way of a hint. {reason}")
    expect tab.count(css(".toast")) == 1 and not tab.is_disabled(button)
    wait(1m)
  }

  tab.click("Undo")
  expect is_drawn(tab, [own])
}

test "a wall that's scribbled all over loses no chalk, and one Undo puts it back" {
  set_time_limit(120s)
  tab = open_house(8)
  for row in 0..6 { drag(tab, [(0.0, F64(row)), (10.0, F64(row))]) }
  for column in [0.0, 1.0, 2.0, 8.0, 9.0, 10.0] { drag(tab, [(column, 0.0), (column, 5.0)]) }
  take_hints(tab, 8)
  strike_every_knock(tab)
  before = chalk_line(tab)
  tab.click(button)
  expect chalk_line(tab).starts_with(before) and chalk_line(tab) != before
  expect tab.count(css(".entry")) == 16 and not tab.is_disabled(button)
  tab.click("Undo")
  expect chalk_line(tab) == before
}

test "a press in the middle of a stroke saves none of that stroke" {
  tab = open_house(2)
  take_hints(tab, 1)
  point_at(tab, 4.0, 3.0)
  tab.pointer_down()
  point_at(tab, 4.0, 5.0)
  tab.press_in(button, "enter")
  expect is_drawn(tab, [path(1, 2, "rrr"), path(4, 3, "dd")])
  tab.press_in(css("#board"), "escape")
  tab.pointer_up()
  expect is_drawn(tab, [path(1, 2, "rrr")])
}

test "a finger can press it, and Undo's key works once a press has disabled it" {
  tab = open_house(2)
  take_hints(tab, 1)
  tab.tap(button)
  expect is_drawn(tab, [path(1, 2, "rrr")])
  tab.click("Undo")
  tab.press_in(button, "enter")
  expect is_drawn(tab, [path(1, 2, "rrr")])
  tab.press("ctrl+z")
  expect is_drawn(tab, [])
}

test "the handbook mentions the button" {
  tab = open_house(1)
  tab.click("How to play")
  expect tab.has_text(css("dialog"), "“Chalk the hints”, the wand beside “Hint”, adds the runs")
}
