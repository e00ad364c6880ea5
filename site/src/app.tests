import test_tabs { css, open_tab }
import ./helpers {
  SilentSpeaker, chalked_lengths, cut, drag, draw, hear, is_on_first_screen, move_cursor,
  open_house, open_on_screen, start_again, strike_every_knock,
}
import ./state/speaker { Speaker }

with test_tabs, Speaker = SilentSpeaker {}

test "the page opens at the first house" {
  tab = open_tab("/")
  expect tab.texts(css(".story h2")) == ["Wren Cottage 1 Solder Street"]
  expect tab.attribute(css(".pipe-end"), "transform") == "translate(180 300)"
  expect tab.count(css(".obstacle")) == 6 and tab.count(css(".dot")) == 66 - 13
}

test "the shortcuts do what the handbook says" {
  tab = open_house(6)
  tab.click("How to play")
  tab.click("Keyboard")
  expect tab.is_visible("Turn valve 2")
  tab.click("Back to work")

  draw(tab, 0, 0, "dd")
  for key in ["2", "c", "ctrl+z", "x"] { tab.press(key) }
  expect tab.has_text(css("#reading"), "Knock on C with valve 2 shut.")
  expect chalked_lengths(tab) == ["1"] and tab.attribute("Cut", "aria-pressed") == "true"
}

test "the house, the trace and the advice fit a laptop together, and the page fits a phone" {
  tab = open_on_screen(6, 1280, 720, :mouse)
  is_practice = each(false, true)
  if is_practice {
    cut(tab, 1, 0)
    start_again(tab)
  }

  for part in ["#board", ".toolbar", "#trace", "#advice"] {
    expect is_on_first_screen(tab, part, 720)
  }

  tab.resize(360, 740)
  expect not tab.overflows_horizontally(css("html"))
}

test "a wall that's scribbled all over can still be compared" {
  set_time_limit(120s)
  tab = open_house(8)
  strike_every_knock(tab)
  hear(tab, "Knock on A")
  for row in 0..6 { drag(tab, [(0.0, F64(row)), (10.0, F64(row))]) }
  for column in 0..11 { drag(tab, [(F64(column), 0.0), (F64(column), 5.0)]) }
  hear(tab, "Hear your drawing")
  expect tab.count(css(".chalk .tee")) > 20
  expect tab.has_text(css("#advice"), "The first difference is at beat")
  expect tab.count(css(".entry .result")) == 16 and tab.count(css(".mend")) == 1
}

test "the hardest lesson can be played to three stars" {
  set_time_limit(120s)
  tab = open_house(6)
  hear(tab, "Knock on D")
  drag(tab, [(0.0, 0.0), (0.0, 3.0), (5.0, 3.0), (5.0, 2.0), (9.0, 2.0), (9.0, 5.0)])
  drag(tab, [(2.0, 3.0), (2.0, 5.0), (3.0, 5.0)])
  drag(tab, [(8.0, 2.0), (8.0, 3.0), (6.0, 3.0)])
  drag(tab, [(5.0, 2.0), (2.0, 2.0)])
  expect tab.is_visible("Every echo matches")
  tab.click("Cut")
  drag(tab, [(2.0, 2.0)])
  tab.click("Make the cut")
  expect tab.count(css(".earned")) == 3
}

test "saved work that can't be read gives a fresh start" {
  tab = open_house(1000)
  expect tab.texts(css(".story h2")) == ["Wren Cottage 1 Solder Street"]
}

test "clicking at random breaks nothing" {
  set_time_limit(120s)
  open_house(each(1, 6)).run_random_steps(60)
}

test "a valve's key that's held down turns it just once" {
  tab = open_house(4)
  tab.key_down("1")
  tab.key_repeat("1")
  tab.key_up("1")
  expect tab.count(css(".valve.shut")) == 1
}

test "every key that knocks does so once, however long it's held" {
  tab = open_house(6)
  tab.click("Knock on A")
  move_cursor(tab, 0, 0)
  for done, key in ["a", "b", "c", "d", "1", "2", "enter", "space"] {
    tab.key_down(key)
    for _ in 0..3 { tab.key_repeat(key) }
    tab.key_up(key)
    expect Speaker.play.calls.size == done + 2
  }
}

test "Undo's key goes on undoing while it's held" {
  tab = open_house(1)
  draw(tab, 2, 3, "rrr")
  tab.key_down("ctrl")
  tab.key_down("z")
  tab.key_repeat("z")
  expect chalked_lengths(tab) == ["1"]
}
