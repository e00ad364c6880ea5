// The wall's echoes and the drawing's, on one time line.
import ../rules/comparison { Comparison }
import ../rules/echoes { Beat, Trace, beat_of_answer, earshot, last_beat, meters_away }
import ../rules/wording { percent }
import ../state/listening

const chart_width = 460
const baseline = 100

fn x_at(beat: F64) -> F64 { 26.0 + 13.0 * beat }

// Heights go by the square root of the level, so that faint echoes can still be seen.
fn height_of(level: F64) -> Int {
  height = (80.0 * level.abs().sqrt()).round().to_int_clamped(2, 80)
  if level > 0.0 { height } else { -height }
}

// Returns an SVG path along the baseline, with a spike for each echo so far.
fn outline(trace: Trace, until: Int) -> Text {
  var path = "M{x_at(0.0)} {baseline}"
  for beat in trace.echo_beats().filter(it => it <= until) {
    (x, tip) = (x_at(F64(beat)), baseline - height_of(trace.level(beat)))
    path.add(" H{x - 12.0} C{x - 4.0} {baseline} {x - 4.0} {tip} {x} {tip}")
    path.add(" S{x + 4.0} {baseline} {x + 12.0} {baseline}")
  }

  path + " H{x_at(F64(until)) + 12.0}"
}

// Every path on a grid that comes back to its start has an even length, so odd beats are skipped.
fn inspect_at(meters: Int) { listening.inspect(beat_of_answer(meters.clamp(1, earshot))) }

fn inspect_under(event: PointerEvent) {
  x = event.x * F64(chart_width) / event.width
  inspect_at(((x - x_at(0.0)) / (x_at(2.0) - x_at(0.0))).round().to_int_clamped(1, earshot))
}

pub view TraceChart() {
  live inspected_beat = listening.inspected else 0

  <svg
    id="trace"
    viewBox="0 0 {chart_width} 240"
    role="slider"
    tabindex="0"
    aria-label="Beat to inspect on the trace"
    aria-valuemin="0"
    aria-valuemax={last_beat}
    aria-valuenow={@inspected_beat}
    on.pointermove={inspect_under(event)}
    on.click={inspect_under(event)}
    on.pointerleave={if not event.touch { listening.inspect(none) }}
    on.blur={listening.inspect(none)}
    on.keydown.left.prevent={inspect_at(meters_away(@inspected_beat) - 1)}
    on.keydown.right.prevent={inspect_at(meters_away(@inspected_beat) + 1)}
  >
    <Scale/>
    if listening.traces is some(traces) {
      if listening.inspected is some(beat) { <Band beat={beat} class="inspected"/> }
      if listening.first_difference is some(beat) { <Band beat={beat} class="difference"/> }
      <Echoes traces={traces} until={listening.heard_until}/>
    } else {
      <text class="invitation" x="230" y="78">"Knock on a pipe end, and listen."</text>
    }
    if listening.playhead is some(beats) { <path class="playhead" d="M{x_at(beats)} 4v194"/> }
  </svg>
}

view Scale() {
  <path class="axis" d="M{x_at(0.0)} {baseline}H454"/>
  <text class="unit" x="6" y="215">"beat"</text>
  <text class="unit meters" x="6" y="232">"m"</text>
  for meters in 1..=earshot {
    beat = beat_of_answer(meters)
    x = x_at(F64(beat))
    <path class="rule" d="M{x} 4v196"/>
    <text x={x} y="215">{beat}</text>
    <text class="meters" x={x} y="232">{meters}</text>
  }
}

view Band(beat: Beat, ...rect) {
  <rect x={x_at(F64(beat)) - 13.0} y="2" width="26" height="236" rx="5" .../>
}

view Echoes(traces: Comparison, until: Int) {
  <path class="wall" d={outline(traces.wall, until)}/>
  <path class="drawing" d={outline(traces.drawing, until)}/>
  for beat in traces.wall.echo_beats().filter(it => it <= until) {
    level = traces.wall.level(beat)
    gap = if level > 0.0 { -5 } else { 14 }
    <text class="level" x={x_at(F64(beat))} y={baseline - height_of(level) + gap}>
      {percent(level)}
    </text>
  }
}

// This is the big trace without its labels, so every small one has the same scale.
pub view SmallTrace(traces: Comparison) {
  <svg
    class="miniature"
    viewBox="{x_at(0.0)} 15 430 170"
    preserveAspectRatio="none"
    aria-hidden="true"
  >
    <path class="wall" d={outline(traces.wall, last_beat)}/>
    <path class="drawing" d={outline(traces.drawing, last_beat)}/>
  </svg>
}
