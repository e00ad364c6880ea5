// The picture of the house, with everything that's on its wall.
import ../state/game
import ../state/listening
import ../state/sketch
import ./chalk { Chalk }
import ./fixtures { PipeEnd, Valve }
import ./geometry { move_to, picture_height, picture_width }
import ./gestures
import ./scenery { Scenery }

pub view Board() {
  <svg
    id="board"
    viewBox="0 0 {picture_width} {picture_height}"
    role="application"
    tabindex="0"
    aria-label="The wall. Arrows move, Shift with an arrow draws, and Enter taps."
    on.pointerdown={gestures.press(event)}
    on.pointermove={gestures.move(event)}
    on.pointerup={gestures.release(event)}
    on.pointercancel={gestures.cancel()}
    on.keydown={gestures.press_key(event)}
  >
    <Scenery wall={game.wall} number={game.number}/>
    <Chalk wall={game.wall} drawing={sketch.drawing}/>
    for end in game.wall.ends key end {
      <PipeEnd spot={end} name={game.wall.name_of(end)} is_knocked={listening.end == end}/>
    }
    for valve in game.wall.valves key valve {
      <Valve
        spot={valve}
        name={game.wall.name_of(valve)}
        is_shut={listening.shut_valves.has(valve)}
      />
    }
    <rect
      class="cursor"
      transform={move_to(gestures.cursor)}
      x="-27"
      y="-27"
      width="54"
      height="54"
      rx="10"
    />
  </svg>
}
