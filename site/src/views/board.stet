// The picture of the house, with everything that's on its wall.
import ../state/game
import ../state/listening
import ./fixtures { PipeEnd, Valve }
import ./geometry { picture_height, picture_width }
import ./scenery { Scenery }

pub view Board() {
  <svg id="board" viewBox="0 0 {picture_width} {picture_height}" role="img" aria-label="The wall">
    <Scenery wall={game.wall} number={game.number}/>
    for end in game.wall.ends key end {
      <PipeEnd spot={end} name={game.wall.name_of(end)} is_knocked={listening.end == end}/>
    }
    for valve in game.wall.valves key valve {
      <Valve
        spot={valve}
        name={game.wall.name_of(valve)}
        is_shut={listening.shut_valves.has(valve)}
      />
    }
  </svg>
}
