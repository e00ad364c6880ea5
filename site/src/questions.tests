// Each question is read in full, and then a yes has to do what it said.
import test_tabs { BrowserTab, css }
import ./helpers { aim_saw, chalked_lengths, cut, doors, draw, open_house }

with test_tabs

fn question(tab: BrowserTab) -> List<Text> { tab.texts(css("dialog h2, dialog p, dialog button")) }

test "the question about plastering over says what's cleared, what's kept and what comes next" {
  tab = open_house(1)
  draw(tab, 2, 3, "rr")
  cut(tab, 7, 3)
  tab.click("Plaster over and start again")
  expect question(tab) == [
    "Start this house again?",
    "Your drawing will be cleared, and any stars that you've earned are kept. You've seen the plumbing, so the next try is practice: finding the cap earns one star and no more.",
    "Keep the drawing",
    "Plaster over",
  ]

  tab.click("Plaster over")
  expect chalked_lengths(tab) == [] and doors(tab)[0] == "★★☆"
  cut(tab, 7, 3)
  expect tab.count(css(".earned")) == 1
}

test "the question about a cut says where, and that there's only one" {
  tab = open_house(1)
  aim_saw(tab, 7, 3)
  expect question(tab) == [
    "Cut the wall here?",
    "That's column 8, row 4. You only get one cut, and it has to be right on the cap.",
    "Keep listening",
    "Make the cut",
  ]

  tab.click("Make the cut")
  expect tab.attribute(css(".hole"), "transform") == "translate(480 300)"
  expect not tab.is_visible("Cut")
}

test "the question about wiping says what goes, and how long Undo lasts" {
  tab = open_house(1)
  draw(tab, 2, 3, "rr")
  tab.click("Wipe the wall")
  expect question(tab) == [
    "Wipe the wall?",
    "Your whole drawing will be rubbed out. Undo can bring it back, but not after you reload or leave this house.",
    "Keep the drawing",
    "Wipe it",
  ]

  tab.click("Wipe it")
  expect chalked_lengths(tab) == [] and not tab.is_disabled("Undo")
  tab.reload()
  expect chalked_lengths(tab) == [] and tab.is_disabled("Undo")
}

test "the question about a hint says what it shows, and what it costs" {
  tab = open_house(2)
  tab.click("Hint")
  expect question(tab) == [
    "Take a hint?",
    "It shows one real run of pipe, and costs a star. Any more hints on this try are free.",
    "Keep the star",
    "Show a run",
  ]

  tab.click("Show a run")
  expect tab.count(css(".hint")) == 1
  tab.click("Hint")
  cut(tab, 4, 5)
  expect tab.texts(css(".earned")) == ["Found the cap"]
}
