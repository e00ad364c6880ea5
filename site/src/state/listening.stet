// The latest knock, and how much of it has been heard.
import storage
import ../rules/comparison { compare }
import ../rules/echoes { Beat, last_beat }
import ../rules/fittings { Knock }
import ../rules/grid { Spot }
import ../rules/sound { beat_milliseconds }
import ./game
import ./speaker { Speaker }

pub var end: Spot? = none
pub var shut_valves: List<Spot> = []

// The beats since the knock, for as long as it's sounding.
pub var playhead: F64? = none

// The beat that the player is pointing at on the trace.
pub var inspected: Beat? = none

var knocks_tried = Set<Knock>()
var is_first_hearing = false

live muted = storage.slot("knock-on-the-pipes.muted", false)

pub live is_muted = @muted.value
pub live knock = @end.map(spot => game.wall.knock(spot, @shut_valves))
pub live traces = @knock.map(it => compare(game.house, game.work.drawing, it))

// A trace is written as it's first heard. After that, all of it stays in view.
pub live heard_until: Int = if @is_first_hearing and @playhead is some(beats) {
  beats.floor().to_int_clamped(0, last_beat)
} else {
  last_beat
}

pub fn knock_on(spot: Spot) {
  @end = spot
  play()
}

// Turning a valve repeats the knock, so that the trace always belongs to the valves as they are.
pub fn turn(valve: Spot) {
  if @shut_valves.has(valve) {
    @shut_valves.retain(other => other != valve)
  } else {
    @shut_valves.push(valve)
  }

  play()
}

pub fn inspect(beat: Beat?) { @inspected = beat }

pub fn toggle_mute() {
  @muted.set(not @is_muted)
  Speaker.stop()
}

action play() {
  restart if running

  struck = @knock else return
  @is_first_hearing = not @knocks_tried.has(struck)
  @knocks_tried.add(struck)
  if not @is_muted and @traces is some(traces) { Speaker.play(traces.wall) }
  @playhead = 0.0
  start = await Window.next_frame()
  loop {
    beats = (await Window.next_frame() - start) / F64(beat_milliseconds)
    if beats > F64(last_beat) { break }
    @playhead = beats
  }

  @playhead = none
}
