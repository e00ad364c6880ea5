// The page as a whole, and whole games. Each other subject has a file of its own.
import test_tabs { css, open_tab }
import ./helpers {
  SilentSpeaker, call_at, chalked_lengths, drag, hear, open_house, spikes, strike_every_knock,
}
import ./state/speaker { Speaker }

with test_tabs, Speaker = SilentSpeaker {}

test "the page opens at the first house" {
  tab = open_tab("/")
  expect tab.texts(css(".story h2")) == ["Wren Cottage 1 Solder Street"]
  expect tab.attribute(css(".pipe-end"), "transform") == "translate(180 300)"
  expect tab.count(css(".obstacle")) == 6 and tab.count(css(".dot")) == 66 - 13
}

// README.md counts columns and rows from 1, and the tests count from 0.
test "the example in README.md plays as it says" {
  set_time_limit(120s)
  tab = open_tab("/")
  tab.set_frame_rate(10)
  call_at(tab, 2)
  expect tab.has_text(css(".story h2"), "The Old Bakery")

  hear(tab, "Knock on A")
  expect spikes(tab, "wall")[..3] == [(6, -46), (12, 53), (16, -53)]
  advice = tab.texts(css("#advice"))
  expect tab.has_text(css("#advice"), "Look for a tee or an open end 3 m from A")

  drag(tab, [(1.0, 2.0), (9.0, 2.0)])
  expect chalked_lengths(tab) == ["8"] and spikes(tab, "drawing") == [(16, -80)]
  expect tab.texts(css("#advice")) == advice

  drag(tab, [(4.0, 2.0), (4.0, 4.0)])
  expect tab.is_visible("The first difference is at beat 10")
  expect tab.has_text(css("#advice"), "Your pipe stops 5 m from A")

  drag(tab, [(4.0, 4.0), (4.0, 5.0)])
  expect tab.is_visible("Every echo matches")

  tab.click("Cut")
  drag(tab, [(4.0, 5.0)])
  tab.click("Make the cut")
  expect tab.is_visible("There it is!") and tab.count(css(".earned")) == 3
}

test "a wall that's scribbled all over can still be compared" {
  set_time_limit(120s)
  tab = open_house(8)
  strike_every_knock(tab)
  hear(tab, "Knock on A")
  for row in 0..6 { drag(tab, [(0.0, F64(row)), (10.0, F64(row))]) }
  for column in 0..11 { drag(tab, [(F64(column), 0.0), (F64(column), 5.0)]) }
  hear(tab, "Hear your drawing")
  expect tab.count(css(".chalk .tee")) > 20
  expect tab.has_text(css("#advice"), "The first difference is at beat")
  expect tab.count(css(".entry .result")) == 16 and tab.count(css(".mend")) == 1
}

test "the hardest lesson can be played to three stars" {
  set_time_limit(120s)
  tab = open_house(6)
  hear(tab, "Knock on D")
  drag(tab, [(0.0, 0.0), (0.0, 3.0), (5.0, 3.0), (5.0, 2.0), (9.0, 2.0), (9.0, 5.0)])
  drag(tab, [(2.0, 3.0), (2.0, 5.0), (3.0, 5.0)])
  drag(tab, [(8.0, 2.0), (8.0, 3.0), (6.0, 3.0)])
  drag(tab, [(5.0, 2.0), (2.0, 2.0)])
  expect tab.is_visible("Every echo matches")
  tab.click("Cut")
  drag(tab, [(2.0, 2.0)])
  tab.click("Make the cut")
  expect tab.count(css(".earned")) == 3
}

test "clicking at random breaks nothing" {
  set_time_limit(120s)
  open_house(each(1, 6)).run_random_steps(60)
}
