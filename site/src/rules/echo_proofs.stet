// The lemmas that tie the code in echoes.stet to what it should work out.
part of echoes

spec fn both_ways(pipes: [Pipe]) -> [Leg] {
  pipes.map(pipe => Leg { from: pipe.from, to: pipe.to })
    + pipes.map(pipe => Leg { from: pipe.to, to: pipe.from })
}

spec fn are_pulses_at(pulses: [Pulse], layout: Layout, knock: Knock, beat: Int) -> Bool {
  pulses.map(pulse => pulse.leg) == both_ways(layout.pipes)
    and every pulse in pulses { pulse.strength == carried(layout, knock, pulse.leg, beat) }
}

// The legs that lead to a spot are its pipes, once each.
proof fn sum_toward(pipes: [Pipe], spot: Spot, f: fn(Leg) -> Int) {
  claim both_ways(pipes).sum(leg => if leg.to == spot { f(leg) } else { 0 })
    == pipes.sum(pipe => if meets(pipe, spot) { f(toward(spot, pipe)) } else { 0 })
}

proof fn arrivals_are_echo(pulses: [Pulse], layout: Layout, knock: Knock, beat: Int) {
  require are_pulses_at(pulses, layout, knock, beat)
  claim pulses.sum(pulse => if pulse.leg.to == knock.at { pulse.strength } else { 0 })
    == echo(layout, knock, beat)

  sum_toward(layout.pipes, knock.at, leg => carried(layout, knock, leg, beat))
}

proof fn pulse_goes_on(pulses: [Pulse], layout: Layout, knock: Knock, beat: Int, after: Leg) {
  require beat >= 1, are_pulses_at(pulses, layout, knock, beat)
  claim pulses.sum(before => share(layout, knock, before.leg, after) * before.strength)
    == carried(layout, knock, after, beat + 1)

  sum_toward(
    layout.pipes,
    after.from,
    leg => thirds(layout, knock, after.from, leg.from == after.to)
      * carried(layout, knock, leg, beat),
  )
}

proof fn pulses_go_on(pulses: [Pulse], layout: Layout, knock: Knock, beat: Int) {
  require beat >= 1, are_pulses_at(pulses, layout, knock, beat)
  claim every after in pulses {
    pulses.sum(before => share(layout, knock, before.leg, after.leg) * before.strength)
      == carried(layout, knock, after.leg, beat + 1)
  } by {
    pulse_goes_on(pulses, layout, knock, beat, after.leg)
  }
}

proof fn audible_pulses_show_beat(pulses: [Pulse], layout: Layout, knock: Knock, beat: Int) {
  require are_pulses_at(pulses, layout, knock, beat)
  claim shows_beat(pulses.filter(pulse => pulse.strength != 0), layout, knock, beat)

  arrivals_are_echo(pulses, layout, knock, beat)
}

proof fn pulse_has_path(layout: Layout, knock: Knock, leg: Leg, meters: Int) {
  claim carried(layout, knock, leg, meters) == 0 or has_path(layout, knock.at, leg, meters)

  if meters > 1 {
    prove every pipe in layout.pipes {
      carried(layout, knock, toward(leg.from, pipe), meters - 1) == 0
        or has_path(layout, knock.at, toward(leg.from, pipe), meters - 1)
    } by {
      pulse_has_path(layout, knock, toward(leg.from, pipe), meters - 1)
    }
  }
}
