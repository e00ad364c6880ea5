// The picture of the house, with everything that's on its wall.
import ../rules/causes { spots_answering }
import ../rules/layout { pipes_along }
import ../state/game
import ../state/hand
import ../state/listening
import ../state/questions
import ./chalk { Chalk }
import ./copper { Aftermath, BareWall, Copper }
import ./fixtures { PipeEnd, Valve }
import ./geometry { move_to, path_of, picture_height, picture_width }
import ./gestures
import ./pulses { Pulses }
import ./scenery { Scenery }

pub view Board() {
  // allow(a11y): Enter taps too, by way of on.keydown.
  <svg
    id="board"
    class.sawing={hand.tool == :saw and not game.is_cut}
    viewBox="0 0 {picture_width} {picture_height}"
    role="application"
    tabindex="0"
    aria-label="The wall. Arrows move, Shift with an arrow draws, and Enter taps."
    on.pointerdown={gestures.press(event)}
    on.pointermove={gestures.move(event)}
    on.pointerup={gestures.release(event)}
    on.click={gestures.click()}
    on.pointercancel={gestures.cancel()}
    on.keydown={gestures.press_key(event)}
  >
    <Scenery wall={game.wall} number={game.number}>
      if game.work.cut is some(cut) { <BareWall cut={cut}/> }
    </Scenery>
    if game.work.cut is some(cut) and game.outcome is some(outcome) {
      <Copper house={game.house}/>
      <path class="old-chalk" d={path_of(hand.drawing.pipes)}/>
      <Aftermath cut={cut} find={outcome.find}/>
    } else {
      <Guesswork/>
    }
    <Knocking/>
    for end in game.wall.ends key end {
      <PipeEnd spot={end} name={game.wall.name_of(end)} is_knocked={listening.end == end}/>
    }
    for valve in game.wall.valves key valve {
      <Valve
        spot={valve}
        name={game.wall.name_of(valve)}
        is_shut={listening.shut_valves.has(valve)}
      />
    }
    if questions.aim is some(spot) {
      <path
        id="aim"
        class="aim"
        transform={move_to(spot)}
        d="M-18 -18l36 36M18 -18l-36 36"
        on.mount={Window.scroll_into_view("aim")}
      />
    }
    <rect
      class="cursor"
      transform={move_to(gestures.cursor)}
      x="-27"
      y="-27"
      width="54"
      height="54"
      rx="10"
    />
  </svg>
}

view Guesswork() {
  if listening.end is none {
    for end in game.wall.ends key end {
      <g transform={move_to(end)}><circle class="beckon" r="24"/></g>
    }
  }
  for i, run in game.hinted_runs key i { <path class="hint" d={path_of(pipes_along(run.spots))}/> }
  <Chalk wall={game.wall} drawing={hand.drawing}/>
  if listening.finding is some(:crooked(run)) {
    <path class="crooked" d={path_of(pipes_along(run.spots))}/>
  }
  if listening.finding is some(:loose(pipes)) { <path class="loose" d={path_of(pipes)}/> }
  <Markers/>
}

// Rings the spots of the drawing that answer at the inspected beat, or else at the first
// difference.
view Markers() {
  knock = listening.knock else return
  beat = (listening.inspected else listening.first_difference) else return

  for spot in spots_answering(hand.drawing, knock, beat) key spot {
    <circle
      class="marker"
      class.wrong={listening.first_difference == beat}
      transform={move_to(spot)}
      r={if game.wall.has_fixture(spot) { 29 } else { 17 }}
    />
  }
}

// Until the cut, the knock is shown in the drawing, since its real path would give the game away.
view Knocking() {
  live pipes = if game.is_cut and listening.source == :wall {
    game.house.plumbing
  } else {
    hand.drawing
  }

  if listening.knock is some(knock) and listening.playhead is some(beats) {
    <Pulses pipes={@pipes} knock={knock} playhead={beats}/>
  }
}
