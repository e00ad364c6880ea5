import test_tabs { BrowserTab, css, wait }
import ./helpers {
  SilentSpeaker, call_at, chalked_lengths, cut, doors, draw, hear, open_house, point_at, results,
  saved_work, spikes, start_again,
}
import ./state/speaker { Speaker }

with test_tabs, Speaker = SilentSpeaker {}

fn lines(tab: BrowserTab) -> List<Text> { tab.texts(css(".entry")) }

fn count(tab: BrowserTab) -> Text { tab.texts(css("#count"))[0] }

fn line_named(name: Str) -> Text { css(".entry", showing: name) }

fn chosen(tab: BrowserTab) -> List<Text> { tab.texts(css(".entry[aria-current=true] .name")) }

fn valve_notes(tab: BrowserTab) -> List<Text> { tab.texts(css(".valve-note")) }

test "an empty notebook says what it's for" {
  tab = open_house(6)
  expect count(tab) == "None heard, 16 untried"
  expect tab.has_text(css("#notebook"), "Each knock that you strike gets a line here")
  tab.click("Knock on A")
  expect not tab.has_text(css("#notebook"), "Each knock")
}

test "each knock has one line, which follows the drawing" {
  tab = open_house(2)
  for end in ["B", "A", "B"] { hear(tab, "Knock on {end}") }
  expect lines(tab) == ["A dip at 3 m Differs at 3 m Mend first", "B dip at 5 m Differs at 5 m"]
  expect count(tab) == "0 of 2 match, none untried"

  draw(tab, 1, 2, "rrrrrrrr")
  draw(tab, 4, 2, "dd")
  expect results(tab) == ["Differs at 5 m", "Differs at 7 m"]
  draw(tab, 4, 4, "d")
  expect lines(tab) == ["A dip at 3 m Matches", "B dip at 5 m Matches"]
  expect count(tab) == "2 of 2 match, none untried"
  tab.click("Undo")
  expect results(tab) == ["Differs at 5 m", "Differs at 7 m"]

  tab.click("Wipe the wall")
  tab.click("Wipe it")
  expect results(tab) == ["Differs at 3 m", "Differs at 5 m"]
}

test "each small trace is its knock's big one, and follows a stroke before it's finished" {
  tab = open_house(2)
  for end in ["A", "B"] { hear(tab, "Knock on {end}") }
  point_at(tab, 1.0, 2.0)
  tab.pointer_down()
  point_at(tab, 3.0, 2.0)
  expect results(tab) == ["Differs at 2 m", "Differs at 5 m"]
  for place, key in ["a", "b"] {
    tab.press(key)
    for part in [".wall", ".drawing"] {
      expect tab.attribute(css("#notebook li:nth-child({place + 1}) {part}"), "d")
        == tab.attribute(css("#trace {part}"), "d")
    }
  }

  boxes = tab.bounding_boxes(css(".miniature"))
  expect boxes[0].width == boxes[1].width and boxes[0].height == boxes[1].height
}

test "a knock that's cut short counts at once, and one that's first being heard doesn't" {
  tab = open_house(8)
  for end in ["A", "C", "D"] { tab.click("Knock on {end}") }
  wait(4s)
  expect lines(tab) == [
    "A with no valve shut dip at 4 m Differs at 4 m Mend first",
    "C with no valve shut dip at 4 m Differs at 4 m",
    "D with no valve shut Listening…",
  ]

  expect count(tab) == "0 of 2 match, 14 untried" and tab.count(css(".miniature")) == 2
  wait(1s)
  expect lines(tab) == [
    "A with no valve shut dip at 4 m Differs at 4 m",
    "C with no valve shut dip at 4 m Differs at 4 m",
    "D with no valve shut dip at 3 m Differs at 3 m Mend first",
  ]

  tab.click("Knock on D")
  expect count(tab) == "0 of 3 match, 13 untried"
}

test "a knock is entered by the wall's keys and by a shortcut too, with the sound off" {
  tab = open_house(4)
  tab.click("Mute")
  draw(tab, 0, 3, "")
  for key in ["enter", "c", "1"] { tab.press(key) }
  expect tab.texts(css(".entry .name"))
    == ["A with no valve shut", "C with no valve shut", "C with valve 1 shut"]
}

test "knocks after the cut are entered, and plastering over keeps the lines and the stars" {
  tab = open_house(2)
  hear(tab, "Knock on A")
  draw(tab, 1, 2, "rrrrrrrr")
  draw(tab, 4, 2, "ddd")
  cut(tab, 4, 5)
  expect tab.count(css(".earned")) == 3
  hear(tab, "Knock on B")
  expect count(tab) == "2 of 2 match, none untried"
  start_again(tab)
  expect results(tab) == ["Differs at 3 m", "Differs at 5 m"] and doors(tab)[1] == "★★★"
}

test "knocks in two tabs all end up in the notebook, and cost neither its Undo" {
  (first, second) = (open_house(2), open_house(2))
  hear(first, "Knock on A")
  draw(first, 1, 2, "rrrrrrrr")
  hear(second, "Knock on B")
  for tab in [first, second] { expect tab.texts(css(".entry .name")) == ["A", "B"] }
  first.click("Undo")
  expect chalked_lengths(first) == ["7"]
}

test "tabs that knock at the same time fill one notebook, and leave other houses' alone" {
  (elsewhere, first, second) = (open_house(8), open_house(6), open_house(6))
  for (one, other) in [("a", "b"), ("1", "2"), ("c", "d"), ("2", "1")] {
    first.press(one)
    second.press(other)
  }

  wait(5s)
  expect count(first) == "0 of 8 match, 8 untried" and lines(first) == lines(second)
  expect lines(elsewhere) == []
}

test "a knock is on disk as soon as it's struck, and is kept even if its record is damaged" {
  tab = open_house(4)
  tab.click("Shut valve 1")
  tab.click("Knock on B")
  expect tab.stored_file("knock-on-the-pipes.knocks/4/B1")?.text() == "true"
  tab.store_file("knock-on-the-pipes.knocks/4/B1", "tr".bytes)
  tab.reload()
  expect tab.texts(css(".entry .name")) == ["B with valve 1 shut"]
}

test "if the device is full, the page says so and the notebook lasts for this visit" {
  tab = open_house(2)
  tab.set_storage_full(true)
  hear(tab, "Knock on A")
  expect tab.is_visible("Your changes couldn't be saved on this device.")
  expect results(tab) == ["Differs at 3 m"]
}

test "choosing a line stops the sound, sets the valves and shows all of that knock" {
  tab = open_house(4)
  draw(tab, 0, 3, "rr")
  work = saved_work(tab)
  tab.click("Shut valve 1")
  hear(tab, "Knock on A")
  whole = spikes(tab, "wall")
  for button in ["Shut valve 1", "Knock on B"] { tab.click(button) }
  expect chosen(tab) == ["B with no valve shut"]

  line = line_named("A with valve 1 shut")
  match each("mouse", "finger", "enter", "space") {
    "mouse" => tab.click(line)
    "finger" => tab.tap(line)
    key => tab.press_in(line, key)
  }

  expect Speaker.stop.calls.size == 1 and Speaker.play.calls.size == 3
  expect spikes(tab, "wall") == whole and tab.count(css(".playhead, .pulse")) == 0
  expect tab.texts(css(".knocked")) == ["A"] and tab.count(css(".valve.shut")) == 1
  expect chosen(tab) == ["A with valve 1 shut"] and count(tab) == "0 of 3 match, 3 untried"
  wait(1s)
  expect tab.count(css(".playhead")) == 0
  expect saved_work(tab) == work and not tab.is_disabled("Undo")
}

test "choosing the line that's being heard cuts it short" {
  tab = open_house(2)
  tab.click("Knock on A")
  tab.press_in(css(".entry"), "enter")
  expect results(tab) == ["Differs at 3 m"] and spikes(tab, "wall").size > 4
  expect tab.is_focused(css(".entry"))
}

test "a line can match while the advice sends for another knock, which places the valve" {
  tab = open_house(4)
  draw(tab, 0, 3, "rrrrrr")
  draw(tab, 3, 3, "uuu")
  hear(tab, "Shut valve 1")
  expect lines(tab) == []
  hear(tab, "Knock on A")
  expect count(tab) == "1 of 1 matches, 5 untried" and valve_notes(tab) == []
  expect tab.texts(css("#advice h3")) == ["This knock matches, but another doesn't"]

  tab.click("Try that knock")
  wait(4s)
  expect valve_notes(tab) == []
  wait(1s)
  expect lines(tab) == [
    "A with no valve shut dip at 3 m Differs at 6 m Mend first",
    "A with valve 1 shut dip at 3 m Matches",
  ]

  expect valve_notes(tab) == ["Valve 1 is 6 m from A, along the pipes"]
}

test "turning two valves gives three notes, which outlast leaving and a reload" {
  hidden = "Valve 2 can't be heard from A while valve 1 is shut"
  (first, second) =
    ("Valve 1 is 3 m from A, along the pipes", "Valve 2 is 13 m from A, along the pipes")
  tab = open_house(6)
  for button in ["Shut valve 1", "Knock on A", "Shut valve 2"] { hear(tab, button) }
  expect lines(tab) == [
    "A with valve 1 shut peak at 3 m Differs at 3 m Mend first",
    "A with both valves shut peak at 3 m Differs at 3 m",
  ]

  expect valve_notes(tab) == [hidden]
  hear(tab, "Shut valve 1")
  expect valve_notes(tab) == [first, hidden]
  hear(tab, "Shut valve 2")
  expect valve_notes(tab) == [first, second, hidden]
  expect lines(tab).size == 4 and count(tab) == "0 of 4 match, 12 untried"

  written = lines(tab)
  call_at(tab, 2)
  expect lines(tab) == [] and valve_notes(tab) == []
  call_at(tab, 6)
  tab.reload()
  expect lines(tab) == written and valve_notes(tab) == [first, second, hidden]
  expect doors(tab)[5] == "To do" and chosen(tab) == []

  played = Speaker.play.calls.size
  tab.click(line_named("A with both valves shut"))
  expect tab.count(css(".valve.shut")) == 2 and tab.count(css(".valves [aria-pressed=true]")) == 2
  expect spikes(tab, "wall") == [(6, 80)] and Speaker.play.calls.size == played
  expect tab.texts(css("#advice h3")) == ["The first difference is at beat 6"]
}

test "the count has the result of the knock on the big trace beside it" {
  tab = open_house(2)
  draw(tab, 1, 2, "rr")
  tab.click("Knock on A")
  expect tab.texts(css("#current")) == ["A: Listening…"]
  hear(tab, "Knock on B")
  expect tab.texts(css("#current")) == ["B: Differs at 5 m"]
  tab.click(line_named("dip at 3 m"))
  expect tab.texts(css("#current")) == ["A: Differs at 2 m"]
}

test "the handbook explains the notebook" {
  tab = open_house(1)
  tab.click("How to play")
  expect tab.has_text(css("dialog"), "Check your notebook. Each knock that you strike gets a line")
}
