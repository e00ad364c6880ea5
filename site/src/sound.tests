import test_tabs { css, wait }
import ./helpers { SilentSpeaker, draw, hear, open_house, spikes }
import ./state/speaker { Speaker }

test "a knock plays the wall's echoes, unless the page is muted"
    with test_tabs, Speaker = SilentSpeaker {} {
  tab = open_house(1)
  tab.click("Knock on A")
  expect Speaker.play.calls[0].args.trace.echo_beats() == [10]

  tab.click("Mute")
  expect Speaker.stop.calls.size == 1
  tab.reload()
  tab.click("Knock on A")
  wait(5s)
  expect Speaker.play.calls.size == 1 and spikes(tab, "wall") == [(10, 80)]
}

test "a real browser plays one knock after another" with test_tabs {
  tab = open_house(2)
  tab.click("Knock on A")
  tab.click("Knock on B")
  tab.click("Mute")
  expect tab.count(css(".playhead")) == 1 and tab.browser_messages() == []
}

test "the drawing can be heard too" with test_tabs, Speaker = SilentSpeaker {} {
  tab = open_house(1)
  draw(tab, 2, 3, "rr")
  for button in ["Knock on A", "Hear your drawing", "Hear the wall"] { tab.click(button) }
  expect Speaker.play.calls.map(call => call.args.trace.echo_beats()[0]) == [10, 4, 10]
}

test "what's played is the whole trace, for the valves as they are now"
    with test_tabs, Speaker = SilentSpeaker {} {
  tab = open_house(4)
  for button in ["Knock on A", "Shut valve 1", "Knock on B", "Shut valve 1"] {
    hear(tab, button)
    played = Speaker.play.calls[Speaker.play.calls.size - 1].args.trace
    expect played.echo_beats().map(beat => (Int(beat), played.strengths[beat] > 0))
      == spikes(tab, "wall").map(((beat, height)) => (beat, height > 0))
  }

  expect Speaker.play.calls.size == 4
}
