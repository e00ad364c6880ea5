import test_tabs { css, wait }
import ./helpers {
  SilentSpeaker, aim_saw, chalked_lengths, cut, doors, drag, draw, hear, is_inside_window,
  open_house, open_on_screen, put_finger, start_again, tool_in_hand,
}
import ./state/speaker { Speaker }

with test_tabs, Speaker = SilentSpeaker {}

test "cutting at the cap wins, and shows the plumbing" {
  tab = open_house(1)
  draw(tab, 2, 3, "rrrrr")
  chalked = tab.attribute(css(".chalk .line"), "d")
  expect tab.count(css(".copper")) == 0
  cut(tab, 7, 3)
  expect tab.texts(css(".earned")) == ["Found the cap", "Matched every echo", "Took no hints"]
  expect tab.attribute(css(".copper .body"), "d") == chalked
  expect tab.attribute(css(".old-chalk"), "d") == chalked
  expect tab.attribute(css(".copper .cap"), "transform") == "matrix(-1 0 0 -1 480 300)"
}

test "a lucky cut earns no star for the drawing" {
  tab = open_house(1)
  cut(tab, 7, 3)
  expect tab.texts(css(".earned")) == ["Found the cap", "Took no hints"]
}

test "a miss is final, even after a reload, until the job is started again" {
  tab = open_house(1)
  cut(tab, 9, 2)
  expect tab.is_visible("Nothing but lath and mouse dust")
  expect tab.has_text(css("#outcome"), "The cap was 3 m away")
  tab.press_in(css("#board"), "enter")
  expect not tab.is_visible("Make the cut")

  tab.reload()
  draw(tab, 2, 3, "r")
  expect tab.attribute(css(".old-chalk"), "d") == ""
    and tab.attribute(css(".hole"), "transform") == "translate(600 240)"

  start_again(tab)
  expect tab.count(css(".copper")) == 0
  cut(tab, 6, 3)
  expect tab.is_visible("Fetch a bucket: that pipe was full")
}

test "a cut can be called off, and isn't wasted on a window" {
  tab = open_house(1)
  aim_saw(tab, 3, 2)
  expect tab.has_text(css("dialog"), "column 4, row 3")
  tab.click("Keep listening")
  tab.click("Draw")
  aim_saw(tab, 1, 1)
  expect tab.is_visible("There's no pipe behind the window.") and tab.count(css(".hole")) == 0
}

test "two tabs get one cut between them" {
  (first, second) = (open_house(1), open_house(1))
  aim_saw(first, 7, 3)
  cut(second, 0, 0)
  first.click("Make the cut")
  expect first.is_visible("Nothing but lath and mouse dust")
}

test "a finger's tap only asks about the cut, and a stray Enter doesn't make it" {
  tab = open_on_screen(1, 390, 700, :mouse)
  tab.click("Cut")
  put_finger(tab, 9.0, 5.0)
  tab.finger_up()
  expect tab.has_text(css("dialog"), "column 10, row 6")
  tab.press("enter")
  expect tab.count(css(".hole")) == 0
}

test "on a phone that's on its side, the question doesn't hide the mark that it asks about" {
  tab = open_on_screen(2, 844, 390, :mouse)
  aim_saw(tab, 4, 5)
  expect not tab.bounding_box(css("dialog")).overlaps(tab.bounding_box(css(".aim")))
}

test "the mark is in the window and clear of the question, in any row and on any screen" {
  set_time_limit(120s)
  (width, height) = each((667, 320), (932, 370), (360, 480), (1280, 560))
  tab = open_on_screen(1, width, height, :mouse)
  aim_saw(tab, 7, 0)
  for _ in 0..6 {
    expect is_inside_window(tab, css(".aim"), width, height)
    expect not tab.bounding_box(css("dialog")).overlaps(tab.bounding_box(css(".aim")))
    tab.click("Keep listening")
    for key in ["down", "enter"] { tab.press_in(css("#board"), key) }
  }
}

test "the outcome has the focus when the page opens at a house that's been cut" {
  tab = open_house(1)
  cut(tab, 7, 3)
  tab.reload()
  expect tab.is_focused(css("#outcome"))
}

test "with the saw in hand, the ends and valves still work, and a drag does nothing" {
  tab = open_house(4)
  tab.press("x")
  expect tool_in_hand(tab) == "Cut"
  drag(tab, [(0.0, 3.0)])
  drag(tab, [(6.0, 3.0)])
  drag(tab, [(1.0, 3.0), (3.0, 3.0)])
  wait(5s)
  expect tab.count(css("dialog")) == 0 and chalked_lengths(tab) == []
  expect tab.texts(css(".entry .name")) == ["A with no valve shut", "A with valve 1 shut"]

  tab.click("Cut")
  expect tool_in_hand(tab) == "Draw"
  tab.press("e")
  expect tool_in_hand(tab) == "Erase"
  tab.press("p")
  expect tool_in_hand(tab) == "Draw"
}

test "after the cut, Undo's key leaves the drawing and its stars" {
  tab = open_house(2)
  draw(tab, 1, 2, "rrrrrrrr")
  draw(tab, 4, 2, "ddd")
  chalked = tab.attribute(css(".chalk .line"), "d")
  expect chalked_lengths(tab) == ["3", "5", "3"]
  hear(tab, "Knock on A")
  cut(tab, 4, 5)
  for _ in 0..2 { tab.press("ctrl+z") }
  expect tab.attribute(css(".old-chalk"), "d") == chalked
  expect tab.texts(css("#current")) == ["A: Matches"]

  tab.reload()
  expect tab.attribute(css(".old-chalk"), "d") == chalked and doors(tab)[1] == "★★★"
}
