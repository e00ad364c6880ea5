// The lemmas that tie the code in echoes.stet to what it should work out.
part of echoes

spec fn both_ways(pipes: [Pipe]) -> [Leg] {
  pipes.map(pipe => Leg { from: pipe.from, to: pipe.to })
    + pipes.map(pipe => Leg { from: pipe.to, to: pipe.from })
}

spec fn are_pulses_at(pulses: [Pulse], layout: Layout, knock: Knock, beat: Int) -> Bool {
  pulses.map(pulse => pulse.leg) == both_ways(layout.pipes)
    and every pulse in pulses { pulse.strength == carried(layout, knock, pulse.leg, beat) }
}

// The legs that lead to a spot are its pipes, once each.
proof fn sum_toward(pipes: [Pipe], spot: Spot, f: fn(Leg) -> Int) {
  claim both_ways(pipes).sum(leg => if leg.to == spot { f(leg) } else { 0 })
    == pipes.sum(pipe => if meets(pipe, spot) { f(toward(spot, pipe)) } else { 0 })
}

proof fn arrivals_are_echo(pulses: [Pulse], layout: Layout, knock: Knock, beat: Int) {
  require are_pulses_at(pulses, layout, knock, beat)
  claim pulses.sum(pulse => if pulse.leg.to == knock.at { pulse.strength } else { 0 })
    == echo(layout, knock, beat)

  sum_toward(layout.pipes, knock.at, leg => carried(layout, knock, leg, beat))
}

proof fn pulse_goes_on(pulses: [Pulse], layout: Layout, knock: Knock, beat: Int, after: Leg) {
  require beat >= 1, are_pulses_at(pulses, layout, knock, beat)
  claim pulses.sum(before => share(layout, knock, before.leg, after) * before.strength)
    == carried(layout, knock, after, beat + 1)

  sum_toward(
    layout.pipes,
    after.from,
    leg => thirds(layout, knock, after.from, leg.from == after.to)
      * carried(layout, knock, leg, beat),
  )
}

proof fn pulses_go_on(pulses: [Pulse], layout: Layout, knock: Knock, beat: Int) {
  require beat >= 1, are_pulses_at(pulses, layout, knock, beat)
  claim every after in pulses {
    pulses
        .filter(pulse => pulse.strength != 0)
        .sum(before => share(layout, knock, before.leg, after.leg) * before.strength)
      == carried(layout, knock, after.leg, beat + 1)
  } by {
    pulse_goes_on(pulses, layout, knock, beat, after.leg)
  }
}

proof fn audible_pulses_show_beat(pulses: [Pulse], layout: Layout, knock: Knock, beat: Int) {
  require are_pulses_at(pulses, layout, knock, beat)
  claim shows_beat(pulses.filter(pulse => pulse.strength != 0), layout, knock, beat)

  arrivals_are_echo(pulses, layout, knock, beat)
}

proof fn pulse_has_path(layout: Layout, knock: Knock, leg: Leg, meters: Int) {
  claim carried(layout, knock, leg, meters) == 0 or has_path(layout, knock.at, leg, meters)

  if meters > 1 {
    prove every pipe in layout.pipes {
      carried(layout, knock, toward(leg.from, pipe), meters - 1) == 0
        or has_path(layout, knock.at, toward(leg.from, pipe), meters - 1)
    } by {
      pulse_has_path(layout, knock, toward(leg.from, pipe), meters - 1)
    }
  }
}

proof fn same_pipes_are_permutation(a: Layout, b: Layout) {
  require a.has_same_pipes(b)
  claim is_permutation(a.pipes, b.pipes)
}

// One pipe's part of what `carried` adds up.
spec fn fed_by(layout: Layout, knock: Knock, leg: Leg, meters: Int, pipe: Pipe) -> Int {
  if not meets(pipe, leg.from) { return 0 }
  before = toward(leg.from, pipe)
  thirds(layout, knock, leg.from, before.from == leg.to)
    * carried(layout, knock, before, meters - 1)
}

proof fn same_pipes_carry_alike(a: Layout, b: Layout, knock: Knock, leg: Leg, meters: Int) {
  require is_permutation(a.pipes, b.pipes)
  claim carried(a, knock, leg, meters) == carried(b, knock, leg, meters)

  if meters > 1 {
    prove every pipe in a.pipes {
      carried(a, knock, toward(leg.from, pipe), meters - 1)
        == carried(b, knock, toward(leg.from, pipe), meters - 1)
    } by {
      same_pipes_carry_alike(a, b, knock, toward(leg.from, pipe), meters - 1)
    }

    prove a.pipes.sum(pipe => fed_by(a, knock, leg, meters, pipe)) == carried(a, knock, leg, meters)
    prove b.pipes.sum(pipe => fed_by(b, knock, leg, meters, pipe)) == carried(b, knock, leg, meters)
    sum_same(
      a.pipes,
      pipe => fed_by(a, knock, leg, meters, pipe),
      pipe => fed_by(b, knock, leg, meters, pipe),
    )
  }
}
