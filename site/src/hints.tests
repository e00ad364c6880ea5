import json
import test_tabs { BrowserTab, css, wait }
import ./helpers { cut, draw, open_house, shows_hints, start_again, store_work }
import ./rules/grid { Spot }
import ./rules/helpers as rules_helpers { laid, path }

with test_tabs

const nothing_new = "Your drawing has all that hints can show."
const already_chalked = "The run that this hint shows is already chalked."

fn open_solved_bakery() -> BrowserTab {
  tab = open_house(2)
  draw(tab, 1, 2, "rrrrrrrr")
  draw(tab, 4, 2, "ddd")
  tab
}

test "hints show the real runs but not the branch, and cost a star" {
  tab = open_house(2)
  tab.click("Hint")
  tab.click("Show a run")
  expect tab.attribute(css(".hint"), "d") == "M120 240L180 240M180 240L240 240M240 240L300 240"
  tab.click("Hint")
  expect tab.count(css(".hint")) == 2 and tab.is_disabled("Hint")
  cut(tab, 4, 5)
  expect tab.texts(css(".earned")) == ["Found the cap"]
}

test "the first hint asks, and a no shows nothing and costs nothing" {
  tab = open_solved_bakery()
  tab.click("Hint")
  expect shows_hints(tab, [])
  tab.click("Keep the star")
  expect shows_hints(tab, [])
  cut(tab, 4, 5)
  expect tab.count(css(".earned")) == 3
}

test "a hint in practice costs no star, so it doesn't ask" {
  tab = open_house(2)
  cut(tab, 0, 0)
  start_again(tab)
  tab.click("Hint")
  expect tab.count(css("dialog")) == 0 and shows_hints(tab, [path(1, 2, "rrr")])
  expect tab.attribute("Hint", "data-tip") == "Shows one real run of pipe."
}

test "a hint passes over a run that's chalked, and stays as it is when the chalk goes" {
  (first, second) = (path(0, 0, "ddd"), path(0, 3, "rr"))
  tab = open_house(6)
  draw(tab, 0, 0, "ddd")
  tab.click("Hint")
  tab.click("Show a run")
  expect shows_hints(tab, [second]) and not tab.is_visible(nothing_new)

  tab.click("Erase")
  draw(tab, 0, 0, "ddd")
  tab.reload()
  expect tab.count(css(".length")) == 0 and shows_hints(tab, [second])
  tab.click("Hint")
  expect tab.count(css("dialog")) == 0 and shows_hints(tab, [first, second])
}

test "if every run is chalked, a hint shows the first, says so, and still costs its star" {
  tab = open_solved_bakery()
  tab.click("Hint")
  expect not tab.is_visible(nothing_new)
  tab.click("Show a run")
  expect shows_hints(tab, [path(1, 2, "rrr")]) and tab.is_visible(nothing_new)
  cut(tab, 4, 5)
  expect tab.texts(css(".earned")) == ["Found the cap", "Matched every echo"]
}

test "a drawing hasn't all that hints can show while an earlier hint's run is unchalked" {
  tab = open_house(2)
  draw(tab, 4, 2, "rrrrr")
  tab.click("Hint")
  tab.click("Show a run")
  expect not tab.is_visible(already_chalked)
  tab.click("Hint")
  expect shows_hints(tab, [path(1, 2, "rrr"), path(4, 2, "rrrrr")])
  expect tab.is_visible(already_chalked) and not tab.is_visible(nothing_new)
}

// These are all of the Laundry's runs but its capped branch, in the order of the hints.
const laundry_runs = [
  path(0, 3, "rrr"), path(3, 3, "rrr"), path(6, 3, "r"), path(7, 3, "uu"), path(7, 3, "rrd"),
]

test "whichever runs are chalked, the button asks the same, and the hints show the others first" {
  set_time_limit(120s)
  var chalked = List<List<Spot>>(), others = List<List<Spot>>()
  for run in laundry_runs {
    if each(true, false) { chalked.push(run) } else { others.push(run) }
  }

  // Each of the others lacks just its last meter.
  drawing = laid(chalked + others.map(run => run[..run.size - 1].list()))
  tab = open_house(4)
  store_work(tab, "\{\"jobs\": [[4, \{\"hints\": 0, \"drawing\": {json.encode(drawing)}}]]}")

  expect tab.attribute("Hint", "data-tip")
    == "Shows one real run of pipe. Taking any hints costs a star."

  in_order = others + chalked
  for taken in 1..=in_order.size {
    tab.click("Hint")
    if taken == 1 {
      expect tab.texts(css("dialog p"))
        == ["It shows one real run of pipe, and costs a star. Any more hints on this try are free."]
      tab.click("Show a run")
    }

    expect shows_hints(tab, in_order[..taken])
    expect tab.is_visible(nothing_new) == others.is_empty()
    expect tab.is_visible(already_chalked) == (taken > others.size and not others.is_empty())
    wait(1m)
  }

  expect tab.is_disabled("Hint")
}

test "a late yes to a hint changes nothing once another tab has made the cut" {
  (first, second) = (open_house(2), open_solved_bakery())
  first.click("Hint")
  cut(second, 4, 5)
  first.click("Show a run")
  expect first.count(css(".earned")) == 3 and not first.is_visible(nothing_new)
}
