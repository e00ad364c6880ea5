// The latest knock, and how much of it has been heard.
import storage
import ../rules/comparison { compare }
import ../rules/echoes { Beat, last_beat }
import ../rules/fittings { Knock }
import ../rules/grid { Spot }
import ../rules/sound { beat_milliseconds }
import ../rules/verdict { Verdict, verdict_on }
import ./game
import ./hand
import ./knocks
import ./speaker { Speaker }

pub type Source = wall | drawing

pub var source = Source.wall
pub var end: Spot? = none
pub var shut_valves: List<Spot> = []

// The beats since the knock, for as long as it's sounding.
pub var playhead: F64? = none

// The beat that the player is pointing at on the trace.
pub var inspected: Beat? = none

// The knock that's sounding, if it has never been heard before.
pub var first_hearing: Knock? = none

live muted = storage.slot("knock-on-the-pipes.muted", false)

pub live is_muted = @muted.value
pub live knock = @end.map(spot => game.wall.knock(spot, @shut_valves))
pub live traces = @knock.map(it => compare(game.house, hand.drawing, it))

// A trace is written as it's first heard. After that, all of it stays in view.
pub live heard_until: Int = if @first_hearing is not none and @playhead is some(beats) {
  beats.floor().to_int_clamped(0, last_beat)
} else {
  last_beat
}

live full_verdict = @knock.map(it => verdict_on(game.house, hand.drawing, it))

// The verdict waits until the echoes that it's about have been heard.
pub live finding: Verdict? = match @full_verdict {
  some(:differs(mismatch)) if mismatch.beat <= @heard_until => @full_verdict
  else => if @heard_until == last_beat { @full_verdict } else { none }
}

pub live first_difference: Beat? = if @finding is some(:differs(mismatch)) {
  mismatch.beat
} else {
  none
}

pub fn strike(chosen: Knock) {
  @shut_valves = chosen.shut_valves
  knock_on(chosen.at)
}

pub fn knock_on(spot: Spot) {
  @end = spot
  play(:wall)
}

// Turning a valve repeats the knock, so that the trace always belongs to the valves as they are.
pub fn turn(valve: Spot) {
  if @shut_valves.has(valve) {
    @shut_valves.retain(other => other != valve)
  } else {
    @shut_valves.push(valve)
  }

  play(:wall)
}

pub fn inspect(beat: Beat?) { @inspected = beat }

// Puts a knock from the notebook whole on the trace, without striking it.
pub fn recall(chosen: Knock) {
  claim never uses Speaker.play
  claim never uses Storage.set

  fall_silent()
  @end = chosen.at
  @shut_valves = chosen.shut_valves
}

pub fn forget() {
  fall_silent()
  @end = none
  @shut_valves = []
  @inspected = none
}

fn fall_silent() {
  play.stop()
  Speaker.stop()
  @playhead = none
  @first_hearing = none
}

pub fn toggle_mute() {
  @muted.set(not @is_muted)
  Speaker.stop()
}

pub action play(chosen: Source) {
  restart if running

  // A knock changes no drawing, hint or star.
  claim never uses Storage.set except [knocks.enter]

  struck = @knock else return
  @first_hearing = if knocks.struck.has(struck) { none } else { struck }
  if @first_hearing is not none { knocks.enter(struck) }
  @source = chosen
  if not @is_muted and @traces is some(traces) {
    Speaker.play(if chosen == :wall { traces.wall } else { traces.drawing })
  }

  @playhead = 0.0
  start = await Window.next_frame()
  loop {
    beats = (await Window.next_frame() - start) / F64(beat_milliseconds)
    if beats > F64(last_beat) { break }
    @playhead = beats
  }

  @playhead = none
  @first_hearing = none
}
