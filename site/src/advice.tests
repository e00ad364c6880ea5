import test_tabs { BrowserTab, css, wait }
import ./helpers { SilentSpeaker, cut, draw, hear, open_house, spikes }
import ./state/speaker { Speaker }

with test_tabs, Speaker = SilentSpeaker {}

fn title(tab: BrowserTab) -> Text { tab.texts(css("#advice h3"))[0] }

fn says(tab: BrowserTab, words: Str) -> Bool { tab.has_text(css("#advice p"), words) }

test "the advice leads from each earliest difference to the next" {
  tab = open_house(2)
  tab.click("Knock on A")
  expect title(tab) == "Listening…"
  wait(5s)
  expect title(tab) == "The first difference is at beat 6"
  expect says(tab, "your drawing lacks. Look for a tee or an open end 3 m from A")
  expect tab.attribute(css(".difference"), "x") == "91"

  draw(tab, 1, 2, "rrr")
  expect spikes(tab, "drawing") == [(6, 80)]
  expect says(tab, "the wrong way up. Your pipe stops 3 m from A")
  expect tab.attribute(css(".marker"), "transform") == "translate(300 240)"

  draw(tab, 4, 2, "rrrrr")
  draw(tab, 4, 2, "dd")
  expect title(tab) == "The first difference is at beat 10"
  expect says(tab, "where the wall is silent. Your pipe stops 5 m from A")
  expect says(tab, "Or look for a tee at that distance.")
  expect tab.texts(css("#current")) == ["A: Differs at 5 m"]

  draw(tab, 4, 4, "d")
  expect title(tab) == "Every echo matches" and tab.count(css(".difference")) == 0
  expect spikes(tab, "drawing") == spikes(tab, "wall")

  draw(tab, 4, 5, "r")
  expect says(tab, "Look for a cap 6 m from A")
  draw(tab, 2, 2, "d")
  expect says(tab, "You've drawn a tee 1 m from A")
}

test "a branch that sounds right but bends isn't passed" {
  tab = open_house(1)
  hear(tab, "Knock on A")
  draw(tab, 2, 3, "rrrru")
  expect title(tab) == "It sounds right, but it bends too much" and tab.count(css(".crooked")) == 1
}

test "a drawing that's right only as far as a shut valve is sent to another knock" {
  tab = open_house(4)
  tab.click("Shut valve 1")
  hear(tab, "Knock on A")
  draw(tab, 0, 3, "rrrrrr")
  draw(tab, 3, 3, "uuu")
  expect says(tab, "Try a knock on A with no valve shut.")
  hear(tab, "Try that knock")
  expect title(tab) == "The first difference is at beat 12" and tab.count(css(".valve.shut")) == 0
  expect says(tab, "stronger than the wall's. Your pipe stops 6 m from A")
  expect tab.count(css(".marker")) == 2
}

test "an open end that's reached too soon is named" {
  tab = open_house(5)
  hear(tab, "Knock on B")
  draw(tab, 9, 5, "luuuu")
  expect says(tab, "stronger than the wall's. You reach an open end 5 m from B")
}

test "nothing behind a shut valve is ringed" {
  tab = open_house(4)
  draw(tab, 0, 3, "rrrrrrr")
  hear(tab, "Knock on A")
  for rings in [1, 0] {
    for _ in 0..7 { tab.press_in(css("#trace"), "right") }
    expect tab.count(css(".marker")) == rings
    hear(tab, "Shut valve 1")
  }
}

test "the right drawing isn't passed while there's a loose pipe with caps of its own" {
  tab = open_house(2)
  hear(tab, "Knock on A")
  draw(tab, 1, 2, "rrrrrrrr")
  draw(tab, 4, 2, "ddd")
  draw(tab, 7, 3, "dd")
  expect tab.count(css(".chalk .cap")) == 3
  expect title(tab) == "It sounds right, but some pipe is loose"
  expect tab.attribute(css(".loose"), "d") == "M480 300L480 360M480 360L480 420"

  tab.click("Erase")
  draw(tab, 7, 3, "dd")
  expect title(tab) == "Every echo matches" and tab.count(css(".loose")) == 0
  cut(tab, 4, 5)
  expect tab.count(css(".earned")) == 3
}

test "a branch that's too long isn't blamed only on an open end at the cap's distance" {
  tab = open_house(5)
  hear(tab, "Knock on A")
  draw(tab, 8, 1, "ddllllllll")
  draw(tab, 6, 3, "ddrrr")
  expect title(tab) == "The first difference is at beat 18"
  expect says(tab, "look for a cap")
}

test "a pipe that just stops is called a dead end, and never loose" {
  tab = open_house(2)
  hear(tab, "Knock on A")
  draw(tab, 1, 2, "rr")
  expect says(tab, "Your pipe stops 2 m from A, and a dead end answers like a cap.")
  expect tab.has_text(css(".tip"), "a dead end is a cap")
  tab.click("How to play")
  expect not tab.has_text(css("body"), "loose")
}
