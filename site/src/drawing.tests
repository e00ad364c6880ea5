import test_tabs { css }
import ./helpers { chalked_lengths, drag, draw, open_house, point_at, put_finger, slide_finger }

with test_tabs

test "a drag chalks a pipe, and backing up shortens it" {
  tab = open_house(1)
  drag(tab, [(2.0, 3.0), (6.1, 2.9), (4.0, 3.0)])
  expect tab.attribute(css(".chalk .line"), "d") == "M180 300L240 300M240 300L300 300"
  expect tab.attribute(css(".chalk .cap"), "transform") == "matrix(-1 0 0 -1 300 300)"
  expect chalked_lengths(tab) == ["2"] and tab.count(css(".knocked")) == 0
}

test "a tap knocks on an end, turns a valve, or adds and removes one meter" {
  tab = open_house(4)
  drag(tab, [(0.1, 3.0), (0.2, 3.1)])
  drag(tab, [(6.0, 3.0)])
  expect tab.texts(css(".knocked")) == ["A"] and tab.count(css(".valve.shut")) == 1
  drag(tab, [(3.0, 1.5)])
  expect tab.attribute(css(".chalk .line"), "d") == "M240 180L240 240"
  drag(tab, [(3.0, 1.45), (3.0, 1.55)])
  drag(tab, [(3.5, -1.0)])
  expect chalked_lengths(tab) == []
}

test "an interrupted stroke leaves no mark" {
  tab = open_house(1)
  point_at(tab, 2.0, 3.0)
  tab.pointer_down()
  point_at(tab, 5.0, 3.0)
  expect chalked_lengths(tab) == ["3"]
  tab.press("escape")
  point_at(tab, 6.0, 3.0)
  tab.pointer_up()
  expect chalked_lengths(tab) == []

  put_finger(tab, 2.0, 3.0)
  slide_finger(tab, 4.0, 3.0)
  expect chalked_lengths(tab) == ["2"]
  tab.cancel_touch()
  expect chalked_lengths(tab) == [] and tab.is_disabled("Undo")
}

test "a pipe that can't be laid is explained" {
  tab = open_house(1)
  draw(tab, 2, 3, "uu")
  expect tab.is_visible("No pipe can cross the window.")
  draw(tab, 2, 3, "r")
  expect tab.is_visible("An exposed end has just one pipe.") and chalked_lengths(tab) == ["1"]
}

test "erasing and wiping can be undone, and the drawing outlasts a reload" {
  tab = open_house(2)
  draw(tab, 1, 2, "rrrr")
  draw(tab, 4, 2, "dd")
  expect chalked_lengths(tab) == ["3", "1", "2"] and tab.count(css(".chalk .tee")) == 1
  tab.click("Erase")
  draw(tab, 4, 2, "r")
  expect chalked_lengths(tab) == ["5"]
  tab.click("Wipe the wall")
  tab.click("Wipe it")
  expect chalked_lengths(tab) == []
  tab.click("Undo")
  tab.click("Undo")
  expect chalked_lengths(tab) == ["3", "1", "2"]
  tab.click("Redo")
  tab.reload()
  expect chalked_lengths(tab) == ["5"]
}

test "two tabs add to one drawing, and neither can undo the other" {
  (first, second) = (open_house(1), open_house(1))
  draw(first, 2, 3, "rr")
  draw(second, 4, 3, "r")
  expect chalked_lengths(first) == ["3"] and first.is_disabled("Undo")
}

test "a drag across the roof doesn't rub out the row below it" {
  tab = open_house(1)
  draw(tab, 2, 0, "rrrr")
  tab.click("Erase")
  drag(tab, [(2.0, -1.2), (6.0, -1.2)])
  expect chalked_lengths(tab) == ["4"]
}

test "the cloth rubs out a line that's tapped halfway between a dot and a valve" {
  tab = open_house(4)
  draw(tab, 5, 3, "r")
  tab.click("Erase")
  drag(tab, [(5.53, 3.0)])
  expect chalked_lengths(tab) == [] and tab.count(css(".valve.shut")) == 0
}

test "a press that starts anywhere outside the wall leaves no mark" {
  set_time_limit(120s)
  tab = open_house(1)
  sides = [(-0.7, 0.0), (-0.7, 2.0), (10.7, 2.0), (10.7, 5.0)]
  for start in sides + [0.0, 3.0, 7.0].flat_map(column => [(column, -0.7), (column, 5.7)]) {
    drag(tab, [start])
    drag(tab, [start, (5.0, 2.0)])
    expect tab.is_disabled("Undo")
  }
}

test "with the cloth, a tap is for the fixture or the line that it's on, from any side" {
  set_time_limit(120s)
  (column, row) = each((7.0, 1.0), (6.0, 3.0))  // These are end B and valve 1.
  (across, down) = each((0.0, -1.0), (1.0, 0.0), (0.0, 1.0), (-1.0, 0.0))

  // A fixture's picture reaches 0.4 m from its middle.
  (meters, is_on_fixture) = each((0.35, true), (0.45, false))
  tab = open_house(4)
  drag(tab, [(column, row), (column + across, row + down)])
  expect chalked_lengths(tab) == ["1"]
  tab.click("Erase")
  drag(tab, [(column + across * meters, row + down * meters)])
  expect chalked_lengths(tab).is_empty() == not is_on_fixture
  expect (tab.count(css(".knocked, .shut")) == 1) == is_on_fixture
}

test "wiping asks first, a no changes nothing, and Undo takes back a yes" {
  tab = open_house(2)
  draw(tab, 1, 2, "rrrrrrrr")
  tab.click("Wipe the wall")
  expect chalked_lengths(tab) == ["8"]
  tab.click("Keep the drawing")
  tab.reload()
  expect chalked_lengths(tab) == ["8"]

  tab.click("Wipe the wall")
  tab.click("Wipe it")
  expect chalked_lengths(tab) == []
  tab.click("Undo")
  expect chalked_lengths(tab) == ["8"]
}

test "a late yes to wiping doesn't erase what another tab has drawn since" {
  (first, second) = (open_house(1), open_house(1))
  draw(first, 2, 3, "rr")
  first.click("Wipe the wall")
  draw(second, 4, 3, "r")
  first.click("Wipe it")
  expect chalked_lengths(first) == ["3"] and chalked_lengths(second) == ["3"]
  expect first.is_visible("The drawing has changed in another tab, so it wasn't wiped.")
}

test "Undo's key does nothing behind the question about wiping, and works after it" {
  tab = open_house(1)
  draw(tab, 2, 3, "rr")
  tab.click("Wipe the wall")
  tab.press("ctrl+z")
  expect chalked_lengths(tab) == ["2"]
  tab.click("Wipe it")
  tab.press("ctrl+z")
  expect chalked_lengths(tab) == ["2"]
}

test "a drag across an obstacle chalks both sides of it, as one step for Undo" {
  tab = open_house(3)
  drag(tab, [(3.0, 1.0), (7.0, 1.0)])
  expect tab.attribute(css(".chalk .line"), "d") == "M240 180L300 180M420 180L480 180"
  expect chalked_lengths(tab) == ["1", "1"] and tab.is_visible("No pipe can cross the porthole.")
  tab.click("Undo")
  expect chalked_lengths(tab) == []
}

test "Redo brings back what Undo took, until there's a new stroke" {
  tab = open_house(1)
  drag(tab, [(2.0, 3.0), (4.0, 3.0)])
  drag(tab, [(4.0, 3.0), (7.0, 3.0)])
  tab.press("ctrl+z")
  expect chalked_lengths(tab) == ["2"]
  tab.press("ctrl+shift+z")
  expect chalked_lengths(tab) == ["5"]

  tab.press("ctrl+z")
  drag(tab, [(4.0, 3.0), (4.0, 2.0)])
  expect chalked_lengths(tab) == ["3"] and tab.is_disabled("Redo")
  tab.press("ctrl+shift+z")
  expect chalked_lengths(tab) == ["3"]
}
