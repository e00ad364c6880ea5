// The picture of the house, with everything that's on its wall.
import ../rules/layout { pipes_along }
import ../rules/verdict { spots_answering }
import ../state/game
import ../state/listening
import ../state/sketch
import ./chalk { Chalk }
import ./fixtures { PipeEnd, Valve }
import ./geometry { move_to, path_of, picture_height, picture_width }
import ./gestures
import ./scenery { Scenery }

pub view Board() {
  <svg
    id="board"
    viewBox="0 0 {picture_width} {picture_height}"
    role="application"
    tabindex="0"
    aria-label="The wall. Arrows move, Shift with an arrow draws, and Enter taps."
    on.pointerdown={gestures.press(event)}
    on.pointermove={gestures.move(event)}
    on.pointerup={gestures.release(event)}
    on.pointercancel={gestures.cancel()}
    on.keydown={gestures.press_key(event)}
  >
    <Scenery wall={game.wall} number={game.number}/>
    <Chalk wall={game.wall} drawing={sketch.drawing}/>
    if listening.finding is some(:crooked(run)) {
      <path class="crooked" d={path_of(pipes_along(run.spots))}/>
    }
    for end in game.wall.ends key end {
      <PipeEnd spot={end} name={game.wall.name_of(end)} is_knocked={listening.end == end}/>
    }
    for valve in game.wall.valves key valve {
      <Valve
        spot={valve}
        name={game.wall.name_of(valve)}
        is_shut={listening.shut_valves.has(valve)}
      />
    }
    <Markers/>
    <rect
      class="cursor"
      transform={move_to(gestures.cursor)}
      x="-27"
      y="-27"
      width="54"
      height="54"
      rx="10"
    />
  </svg>
}

// Rings the spots of the drawing that answer at the inspected beat, or else at the first
// difference.
view Markers() {
  knock = listening.knock else return
  beat = (listening.inspected else listening.first_difference) else return

  for spot in spots_answering(sketch.drawing, knock, beat) key spot {
    <circle
      class="marker"
      class.wrong={listening.first_difference == beat}
      transform={move_to(spot)}
      r={if game.wall.has_fixture(spot) { 29 } else { 17 }}
    />
  }
}
