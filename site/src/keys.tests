// The keyboard's shortcuts, pressed and held.
import test_tabs { css }
import ./helpers { SilentSpeaker, chalked_lengths, draw, move_cursor, open_house }
import ./state/speaker { Speaker }

with test_tabs, Speaker = SilentSpeaker {}

test "the shortcuts do what the handbook says" {
  tab = open_house(6)
  tab.click("How to play")
  tab.click("Keyboard")
  expect tab.is_visible("Turn valve 2")
  tab.click("Back to work")

  draw(tab, 0, 0, "dd")
  for key in ["2", "c", "ctrl+z", "x"] { tab.press(key) }
  expect tab.has_text(css("#reading"), "Knock on C with valve 2 shut.")
  expect chalked_lengths(tab) == ["1"] and tab.attribute("Cut", "aria-pressed") == "true"
}

test "a valve's key that's held down turns it just once" {
  tab = open_house(4)
  tab.key_down("1")
  tab.key_repeat("1")
  tab.key_up("1")
  expect tab.count(css(".valve.shut")) == 1
}

test "every key that knocks does so once, however long it's held" {
  tab = open_house(6)
  tab.click("Knock on A")
  move_cursor(tab, 0, 0)
  for done, key in ["a", "b", "c", "d", "1", "2", "enter", "space"] {
    tab.key_down(key)
    for _ in 0..3 { tab.key_repeat(key) }
    tab.key_up(key)
    expect Speaker.play.calls.size == done + 2
  }
}

test "Undo's key goes on undoing while it's held" {
  tab = open_house(1)
  draw(tab, 2, 3, "rrr")
  tab.key_down("ctrl")
  tab.key_down("z")
  tab.key_repeat("z")
  expect chalked_lengths(tab) == ["1"]
}
