// The buttons for knocking, and the trace that a knock leaves.
import icons { Icon }
import ../rules/echoes { meters_away }
import ../rules/wording { knock_name, reading }
import ../state/game
import ../state/listening
import ./trace_chart { TraceChart }

pub view EchoPanel() {
  <section class="panel" aria-label="Echoes">
    <Controls/>
    <TraceChart/>
    <p id="reading" aria-live="polite"><Reading/></p>
    <div class="replays">
      <button
        class="small wall"
        disabled={listening.knock is none}
        on.click={listening.play(:wall)}
      >
        <Icon name={icons.play}/>"Hear the wall"
      </button>
      <button
        class="small drawing"
        disabled={listening.knock is none}
        on.click={listening.play(:drawing)}
      >
        <Icon name={icons.play}/>"Hear your drawing"
      </button>
    </div>
  </section>
}

view Controls() {
  <div class="controls">
    for end in game.wall.ends key end {
      name = game.wall.name_of(end)
      <button
        class="knock"
        class.latest={listening.end == end}
        aria-label="Knock on {name}"
        on.click={listening.knock_on(end)}
      >
        <Icon name={icons.hammer}/>
        if game.wall.ends.size <= 2 { "Knock on {name}" } else { {name} }
      </button>
    }
    <span class="valves">
      for valve in game.wall.valves key valve {
        name = game.wall.name_of(valve)
        <button
          aria-label="Shut valve {name}"
          aria-pressed={listening.shut_valves.has(valve)}
          on.click={listening.turn(valve)}
        >
          "Shut {name}"
        </button>
      }
    </span>
  </div>
}

view Reading() {
  if listening.traces is some(traces)
      and listening.inspected is some(beat)
      and beat <= listening.heard_until {
    <strong>"Beat {beat}, or {meters_away(beat)} m out and back. "</strong>
    {reading(traces, beat)}
  } else if listening.knock is some(knock) {
    <strong>"Knock on {knock_name(game.wall, knock)}. "</strong>
    "Point at an echo to inspect it."
  } else {
    <strong>"Echoes are played about fifty times slower. "</strong>
    "The wall's are traced in copper, and your drawing's in blue."
  }
}
