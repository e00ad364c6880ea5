import test_tabs { css, wait }
import ./helpers { SilentSpeaker, call_at, cut, draw, hear, open_house, spikes, start_again }
import ./state/speaker { Speaker }

with test_tabs, Speaker = SilentSpeaker {}

test "each echo is written on the trace as it arrives" {
  tab = open_house(2)
  tab.click("Knock on A")
  expect spikes(tab, "wall") == []
  wait(1.3s)
  expect spikes(tab, "wall") == [(6, -46)]
  wait(4s)

  // The tee is 3 m away, the cap 6 m and B 8 m. The fourth has been to the cap twice.
  expect spikes(tab, "wall")[..4] == [(6, -46), (12, 53), (16, -53), (18, -31)]
  expect tab.texts(css("#trace .level"))[..4] == ["33", "44", "44", "15"]
  expect tab.count(css(".playhead")) == 0

  tab.click("Knock on A")
  expect tab.count(css(".playhead")) == 1 and spikes(tab, "wall").size > 4
}

test "a second knock cuts the first short" {
  tab = open_house(2)
  tab.click("Knock on A")
  wait(2s)
  tab.click("Knock on B")
  wait(1.8s)
  expect spikes(tab, "wall") == [(10, -46)]
  expect tab.texts(css(".knocked")) == ["B"]
}

test "shutting a valve knocks again, and simplifies the trace" {
  tab = open_house(4)
  tab.click("Knock on A")
  wait(5s)
  racket = spikes(tab, "wall")
  tab.click("Shut valve 1")
  wait(5s)
  expect spikes(tab, "wall").map(spike => spike.0) == [6, 12, 18, 24, 30]
  expect tab.texts(css("#trace .level")) == ["33", "89", "30", "10", "3"]
  expect tab.has_text(css("#reading"), "Knock on A with valve 1 shut.")
  tab.click("Shut valve 1")
  expect spikes(tab, "wall") == racket and racket.size > 10
}

test "the arrow keys inspect the trace" {
  tab = open_house(2)
  tab.click("Knock on A")
  wait(5s)
  for _ in 0..3 { tab.press_in(css("#trace"), "right") }
  expect tab.texts(css("#reading"))
    == ["Beat 6, or 3 m out and back. The wall returns a dip of 33%, and your drawing nothing."]
}

test "the pointer inspects the echo that's under it" {
  tab = open_house(2)
  tab.click("Knock on A")
  wait(5s)
  tab.point_at(css("#trace"), 178.0, 50.0)
  expect tab.texts(css("#reading"))
    == ["Beat 12, or 6 m out and back. The wall returns a peak of 44%, and your drawing nothing."]
}

test "a knock is seen only in the drawing, until the wall is cut" {
  tab = open_house(2)
  draw(tab, 1, 2, "drr")
  tab.click("Knock on A")
  wait(250ms)  // This is during the second beat.
  expect tab.attribute(css(".pulse"), "transform") == "matrix(1 0 0 1 120 300)"

  // During the fourth beat, a dip is on its way back from the tee, and two peaks have gone on.
  cut(tab, 4, 5)
  wait(5s)
  tab.set_frame_rate(50)
  tab.click("Knock on A")
  wait(510ms)
  expect tab.count(css(".pulse")) == 3
  expect tab.attribute(css(".pulse.dip"), "transform") == "matrix(-1 0 0 -1 300 240)"

  tab.click("Hear your drawing")
  expect tab.attribute(css(".pulse"), "transform") == "matrix(0 1 -1 0 120 240)"
}

test "each echo is written on the trace just as its pulse reaches the knocked end" {
  tab = open_house(2)
  cut(tab, 4, 5)
  tab.set_frame_rate(50)
  tab.click("Knock on A")

  // This is a pulse on the last meter back to A. It moves by under 9 of that meter's 60 in a frame.
  homing = css(`.pulse[transform="matrix(-1 0 0 -1 180 240)"]`)
  var written = 0, was_about_to_arrive = false
  while tab.count(css(".playhead")) == 1 {
    wait(20ms)
    now_written = spikes(tab, "wall").size
    expect (now_written > written) == (was_about_to_arrive and tab.count(homing) == 0)
    written = now_written
    was_about_to_arrive =
      tab.count(homing) == 1 and (tab.attribute(homing, "cx")?.to_float() else 0.0) > 51.0
  }

  expect written > 5
}

test "a knock that's been struck is never waited for again, even if it was cut short" {
  tab = open_house(2)
  tab.click("Knock on A")
  match each("reload", "leave", "plaster over") {
    "reload" => tab.reload()
    "leave" => for number in [3, 2] { call_at(tab, number) }
    else => {
      cut(tab, 0, 0)
      start_again(tab)
    }
  }

  tab.click("Knock on A")
  expect spikes(tab, "wall").size > 4
  tab.click("Knock on B")
  expect spikes(tab, "wall") == []
  call_at(tab, 3)
  tab.click("Knock on A")
  expect spikes(tab, "wall") == []
}

test "the arrow keys stop at each end of the trace" {
  tab = open_house(5)
  hear(tab, "Knock on B")
  for _ in 0..20 { tab.press_in(css("#trace"), "right") }
  expect tab.texts(css("#reading"))
    == ["Beat 32, or 16 m out and back. The wall returns nothing, and your drawing nothing."]
  for _ in 0..6 { tab.press_in(css("#trace"), "left") }
  expect tab.texts(css("#reading"))
    == ["Beat 20, or 10 m out and back. The wall returns a peak of 44%, and your drawing nothing."]
  for _ in 0..20 { tab.press_in(css("#trace"), "left") }
  expect tab.texts(css("#reading strong")) == ["Beat 2, or 1 m out and back."]
}
