// Plastering over, and the tries that come after it.
import test_tabs { BrowserTab, css }
import ./helpers {
  SilentSpeaker, chalked_lengths, cut, doors, drag, draw, open_house, practice_note, shows_hints,
  start_again, take_hints,
}
import ./state/speaker { Speaker }

with test_tabs, Speaker = SilentSpeaker {}

test "copying the plumbing after a miss is practice, and earns one star" {
  tab = open_house(2)
  cut(tab, 0, 0)
  expect not tab.is_visible(practice_note)
  start_again(tab)
  expect doors(tab)[1] == "Missed" and tab.is_visible(practice_note)
  tab.reload()
  expect doors(tab)[1] == "Missed" and tab.is_visible(practice_note)

  draw(tab, 1, 2, "rrrrrrrr")
  draw(tab, 4, 2, "ddd")
  cut(tab, 4, 5)
  expect tab.texts(css("#outcome li")) == ["Found the cap"] and tab.count(css(".earned")) == 1
  expect tab.has_text(css("#outcome"), practice_note) and doors(tab)[1] == "★☆☆"
}

table Attempt | first_stars: Int {
  miss        | 0
  lucky_cut   | 2
  full_job    | 3
}

fn make_attempt(tab: BrowserTab, attempt: Attempt) {
  if attempt == :full_job { draw(tab, 2, 3, "rrrrr") }
  cut(tab, if attempt == :miss { 6 } else { 7 }, 3)
}

test "after any three tries, the door has shown the best so far, and only the first earned over one" {
  set_time_limit(120s)
  attempts = [each(Attempt.all), each(Attempt.all), each(Attempt.all)]
  tab = open_house(1)
  var best = 0
  for earlier_tries, attempt in attempts {
    make_attempt(tab, attempt)
    stars = if earlier_tries == 0 { attempt.first_stars } else { min(attempt.first_stars, 1) }
    best = max(best, stars)
    door = ["Missed", "★☆☆", "★★☆", "★★★"][best]
    expect tab.count(css(".earned")) == stars and doors(tab)[0] == door

    start_again(tab)
    expect doors(tab)[0] == door
  }
}

test "after a miss with hints, practice starts clean, and the hints can be taken again" {
  tab = open_house(3)
  take_hints(tab, 2)
  tab.click("Chalk the hints")
  expect chalked_lengths(tab) == ["8"]
  cut(tab, 6, 2)
  expect tab.is_visible("Fetch a bucket: that pipe was full")
  expect tab.is_visible("The cap was 4 m away, counting along rows and columns.")
  expect doors(tab)[2] == "Missed"

  start_again(tab)
  expect shows_hints(tab, []) and chalked_lengths(tab) == []
  for _ in 0..2 {
    tab.click("Hint")
    expect tab.count(css("dialog")) == 0
  }

  tab.click("Chalk the hints")
  expect chalked_lengths(tab) == ["8"]
  drag(tab, [(6.0, 2.0), (2.0, 2.0)])
  cut(tab, 2, 2)
  expect doors(tab)[2] == "★☆☆"
}

test "one press doesn't plaster over a drawing and its stars" {
  tab = open_house(1)
  draw(tab, 2, 3, "rrrrr")
  cut(tab, 7, 3)
  tab.click("Plaster over and start again")
  tab.press("escape")
  tab.reload()
  expect tab.count(css(".earned")) == 3 and tab.attribute(css(".old-chalk"), "d") != ""
}

test "a late yes to starting again doesn't erase what another tab has drawn since" {
  (first, second) = (open_house(1), open_house(1))
  cut(first, 0, 0)
  first.click("Plaster over and start again")
  start_again(second)
  draw(second, 2, 3, "rr")
  first.click("Plaster over")
  expect chalked_lengths(first) == ["2"] and chalked_lengths(second) == ["2"]
}
