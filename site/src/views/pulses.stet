// Shows a knock on its way through some pipes, in time with the trace.
import ../rules/echoes { level_of, pulses_by_beat }
import ../rules/fittings { Knock }
import ../rules/layout { Layout }
import ./geometry { facing, meter, move_to }

pub view Pulses(pipes: Layout, knock: Knock, playhead: F64) {
  live journey = pulses_by_beat(pipes, knock)

  beat = playhead.floor().to_int_clamped(0, @journey.size - 1)

  if playhead < 3.0 {
    <circle
      class="ripple"
      transform={move_to(knock.at)}
      r={24.0 + 12.0 * playhead}
      opacity={1.0 - playhead / 3.0}
    />
  }
  for pulse in @journey[beat] key pulse.leg {
    size = level_of(pulse.strength, beat + 1).abs().sqrt()
    <circle
      class="pulse"
      class.dip={pulse.strength < 0}
      transform={facing(pulse.leg.from, pulse.leg.to)}
      cx={F64(meter) * (playhead - F64(beat))}
      r={2.0 + 11.0 * size}
      opacity={min(4.0 * size, 1.0)}
    />
  }
}
