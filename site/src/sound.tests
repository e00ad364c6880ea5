import test_tabs { browser_only, css, wait }
import ./helpers { open_house, spikes }
import ./rules/echoes { Trace }
import ./state/speaker { Speaker }

type SilentSpeaker {}

SilentSpeaker is Speaker {
  fn play(self, _trace: Trace) {}
  fn stop(self) {}
}

test "a knock plays the wall's echoes, unless the page is muted"
    with test_tabs, Speaker = SilentSpeaker {} {
  tab = open_house(1)
  tab.click("Knock on A")
  expect Speaker.play.calls[0].args.trace.echo_beats() == [10]

  tab.click("Mute")
  expect Speaker.stop.calls.size == 1
  tab.reload()
  tab.click("Knock on A")
  wait(5s)
  expect Speaker.play.calls.size == 1 and spikes(tab, "wall") == [(10, 80)]
}

test "a real browser plays one knock after another" with test_tabs {
  browser_only()
  tab = open_house(2)
  tab.click("Knock on A")
  tab.click("Knock on B")
  tab.click("Mute")
  expect tab.count(css(".playhead")) == 1 and tab.browser_messages() == []
}
