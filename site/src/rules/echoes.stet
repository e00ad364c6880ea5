// The echo calculation, which is the only one for both the hidden plumbing and the drawing.
//
// Sound travels one meter in each beat. Fittings split it into thirds, so a pulse's strength at
// beat n is counted in units of 1 / 3^n of the knock. That keeps it whole, and nothing is rounded.
import ./fittings { Knock, fitting_at }
import ./grid { Spot }
import ./layout { Layout, Pipe }

part echo_proofs

pub const last_beat = 32

// Nothing farther along the pipes than this many meters answers before the trace ends.
pub const earshot = last_beat / 2

pub type Beat = Int where 0 <= it <= last_beat

// Sound goes out and back, so what first answers at a beat is half that many meters away.
pub fn meters_away(beat: Int) -> Int { beat / 2 }

pub fn beat_of_answer(meters: Int) -> Int { 2 * meters }

// The strength of what comes back at each beat, which is 0 for silence.
pub data Trace { strengths: List<Int> } where strengths.size == last_beat + 1

// Returns a strength as a part of the knock, from -1 to 1. This is only for showing and playing it.
pub fn level_of(strength: Int, beat: Beat) -> F64 { F64(strength) / F64(3.pow(beat)) }

pub fn Trace.level(self, beat: Beat) -> F64 { level_of(@strengths[beat], beat) }

pub fn Trace.echo_beats(self) -> List<Beat> {
  var beats = List<Beat>()
  for beat in 0..=last_beat {
    if @strengths[beat] != 0 { beats.push(beat) }
  }

  beats
}

// One meter of pipe, traveled one way.
pub data Leg { from: Spot, to: Spot }

pub data Pulse { leg: Leg, strength: Int }

fn legs_of(layout: Layout) -> List<Leg> {
  layout.pipes.map(pipe => Leg { from: pipe.from, to: pipe.to })
    + layout.pipes.map(pipe => Leg { from: pipe.to, to: pipe.from })
}

// Returns the thirds of a pulse on one leg that go on along another.
fn share(layout: Layout, knock: Knock, before: Leg, after: Leg) -> Int {
  claim result
    == if before.to == after.from {
      thirds(layout, knock, after.from, before.from == after.to)
    } else {
      0
    }

  // Nothing gets through a shut valve.
  claim if knock.shut_valves.has(before.to) and after.to != before.from { result == 0 }

  if before.to != after.from { return 0 }
  fitting = fitting_at(layout, knock, after.from)
  if after.to == before.from { fitting.returns } else { fitting.passes }
}

// Returns the pulses that travel during the first beat.
fn first_pulses(layout: Layout, knock: Knock) -> List<Pulse> {
  claim are_pulses_at(result, layout, knock, 1)

  legs_of(layout).map(leg => Pulse { leg, strength: if leg.from == knock.at { 3 } else { 0 } })
}

// Returns the pulses that travel during the beat after these.
fn next_pulses(layout: Layout, knock: Knock, pulses: [Pulse]) -> List<Pulse> {
  // At least half of the legs are silent at any beat, and the notebook needs up to 16 traces.
  audible = pulses.filter(pulse => pulse.strength != 0)
  pulses.map(after => Pulse {
    leg: after.leg,
    strength: audible.sum(before => share(layout, knock, before.leg, after.leg) * before.strength),
  })
}

pub fn trace_of(layout: Layout, knock: Knock) -> Trace {
  claim every beat in 0..=last_beat { result.strengths[beat] == echo(layout, knock, beat) }

  var strengths: List<Int> = [0], pulses = first_pulses(layout, knock)
  for now in 1..=last_beat {
    invariant are_pulses_at(pulses, layout, knock, now) and strengths.size == now
    invariant every beat in 0..now { strengths[beat] == echo(layout, knock, beat) }

    proof arrivals_are_echo(pulses, layout, knock, now)
    proof pulses_go_on(pulses, layout, knock, now)
    strengths.push(pulses.sum(pulse => if pulse.leg.to == knock.at { pulse.strength } else { 0 }))
    pulses = next_pulses(layout, knock, pulses)
  }

  Trace { strengths }
}

// Returns the pulses that set out at each beat, starting with the knock itself.
pub fn pulses_by_beat(layout: Layout, knock: Knock) -> List<List<Pulse>> {
  claim result.size == last_beat
  claim every beat, shown in result { shows_beat(shown, layout, knock, beat + 1) }

  var beats = List<List<Pulse>>(), pulses = first_pulses(layout, knock)
  for now in 0..last_beat {
    invariant are_pulses_at(pulses, layout, knock, now + 1) and beats.size == now
    invariant every beat, shown in beats { shows_beat(shown, layout, knock, beat + 1) }

    proof audible_pulses_show_beat(pulses, layout, knock, now + 1)
    proof pulses_go_on(pulses, layout, knock, now + 1)
    beats.push(pulses.filter(pulse => pulse.strength != 0))
    pulses = next_pulses(layout, knock, pulses)
  }

  beats
}

// The rest of this file says what a trace should be, from README.md's rules and a layout's pipes
// alone. It calls none of the code above, nor fittings.stet, so that a slip there can't change
// both.

// The thirds of a pulse that leave a spot by one pipe, which may be the one that it came in by.
spec fn thirds(layout: Layout, knock: Knock, spot: Spot, turns_back: Bool) -> Int {
  pipes = layout.pipes.count(pipe => meets(pipe, spot))
  if spot == knock.at { return 0 }
  if knock.open_ends.has(spot) {
    return if turns_back { -3 } else { 0 }
  }

  if knock.shut_valves.has(spot) or pipes <= 1 {
    return if turns_back { 3 } else { 0 }
  }

  if pipes == 2 {
    return if turns_back { 0 } else { 3 }
  }

  if turns_back { -1 } else { 2 }
}

// What's left of the knock, added up over every path of this many meters that ends with this leg.
spec fn carried(layout: Layout, knock: Knock, leg: Leg, meters: Int) -> Int {
  if meters <= 0 { return 0 }
  if meters == 1 {
    return if leg.from == knock.at { 3 } else { 0 }
  }

  layout.pipes.sum(pipe => if meets(pipe, leg.from) {
    before = toward(leg.from, pipe)
    thirds(layout, knock, leg.from, before.from == leg.to)
      * carried(layout, knock, before, meters - 1)
  } else {
    0
  })
}

// The same, over every path of this many meters that comes back to the knocked end.
pub spec fn echo(layout: Layout, knock: Knock, meters: Int) -> Int {
  layout.pipes.sum(pipe => if meets(pipe, knock.at) {
    carried(layout, knock, toward(knock.at, pipe), meters)
  } else {
    0
  })
}

// Whether these are just the pulses that have gone this many meters. Those that reach the knocked
// end add up to that beat of the trace.
spec fn shows_beat(shown: [Pulse], layout: Layout, knock: Knock, meters: Int) -> Bool {
  are_real = every pulse in shown {
    pulse.strength != 0
      and pulse.strength == carried(layout, knock, pulse.leg, meters)
      and any pipe in layout.pipes {
        meets(pipe, pulse.leg.to) and pulse.leg == toward(pulse.leg.to, pipe)
      }
  }

  are_all_there = every pipe in layout.pipes {
    every leg in [toward(pipe.from, pipe), toward(pipe.to, pipe)] {
      carried(layout, knock, leg, meters) == 0 or any pulse in shown { pulse.leg == leg }
    }
  }

  arriving = shown.sum(pulse => if pulse.leg.to == knock.at { pulse.strength } else { 0 })
  are_real and are_all_there and arriving == echo(layout, knock, meters)
}

spec fn meets(pipe: Pipe, spot: Spot) -> Bool { pipe.from == spot or pipe.to == spot }

spec fn toward(spot: Spot, pipe: Pipe) -> Leg {
  Leg { from: if pipe.from == spot { pipe.to } else { pipe.from }, to: spot }
}

// Whether some path along the pipes starts at `start`, is exactly this long, and ends with this
// leg.
spec fn has_path(layout: Layout, start: Spot, leg: Leg, meters: Int) -> Bool {
  if meters <= 1 { return meters == 1 and leg.from == start }
  any pipe in layout.pipes {
    meets(pipe, leg.from) and has_path(layout, start, toward(leg.from, pipe), meters - 1)
  }
}

// No echo is early or late: one that's heard at beat n has a round trip of exactly n meters.
pub proof fn echo_is_on_time(layout: Layout, knock: Knock, beat: Beat) {
  claim if echo(layout, knock, beat) != 0 {
    any pipe in layout.pipes {
      meets(pipe, knock.at) and has_path(layout, knock.at, toward(knock.at, pipe), beat)
    }
  }

  prove every pipe in layout.pipes {
    carried(layout, knock, toward(knock.at, pipe), beat) == 0
      or has_path(layout, knock.at, toward(knock.at, pipe), beat)
  } by {
    pulse_has_path(layout, knock, toward(knock.at, pipe), beat)
  }
}

// The order in which pipes were laid makes no difference to an echo.
pub proof fn same_pipes_echo_alike(a: Layout, b: Layout, knock: Knock) {
  require a.has_same_pipes(b)
  claim every beat in 0..=last_beat { echo(a, knock, beat) == echo(b, knock, beat) } by {
    same_pipes_are_permutation(a, b)
    prove every pipe in a.pipes {
      carried(a, knock, toward(knock.at, pipe), beat)
        == carried(b, knock, toward(knock.at, pipe), beat)
    } by {
      same_pipes_carry_alike(a, b, knock, toward(knock.at, pipe), beat)
    }
  }
}
