// What was in the wall all along, which is shown once the cut is made.
import ../rules/grid { Spot, all_spots }
import ../rules/house { House }
import ../rules/job { Find }
import ./geometry { facing, move_to, path_of }

// The plaster comes off, to show the laths and the hole.
pub view BareWall(cut: Spot) {
  <g class="bare-wall">
    <pattern id="laths" width="120" height="15" patternUnits="userSpaceOnUse">
      <rect width="120" height="15" fill="#140e0b"/>
      <rect x="84" width="12" height="15" fill="#33241a"/>
      <rect width="120" height="11" fill="#2a1e16"/>
    </pattern>
    <rect x="30" y="90" width="660" height="360" fill="url(#laths)" opacity="0.88"/>
    <path
      class="hole"
      transform={move_to(cut)}
      d="M-31 -25l15-6l13 3l16-5l18 8l-2 14l5 13l-4 13l1 13l-17 4l-14-3l-15 4l-15-7l2-14l-6-12l5-12z"
    />
  </g>
}

pub view Copper(house: House) {
  <g class="copper">
    pipes = path_of(house.plumbing.pipes)
    <path class="edge" d={pipes}/>
    <path class="body" d={pipes}/>
    <path class="shine" d={pipes} transform="translate(-2.5 -2.5)"/>
    for spot in all_spots() key spot {
      <Solder spot={spot} joined={house.plumbing.joined_to(spot)}/>
    }
    <rect
      class="cap"
      transform={facing(house.cap, house.plumbing.joined_to(house.cap)[0])}
      x="-10"
      y="-12"
      width="20"
      height="24"
      rx="5"
    />
  </g>
}

// Every bend, tee and cap has a ring of solder on each of its pipes.
view Solder(spot: Spot, joined: [Spot]) {
  if joined is [a, b] and (a.column == b.column or a.row == b.row) { return }
  for neighbor in joined key neighbor {
    <rect
      class="solder"
      transform={facing(spot, neighbor)}
      x="11"
      y="-10"
      width="6"
      height="20"
      rx="3"
    />
  }
}

pub view Aftermath(cut: Spot, find: Find) {
  <g transform={move_to(cut)}>
    if find != :nothing {
      for ray in 0..12 {
        <path
          class="spray"
          class.water={find == :live_pipe}
          transform="rotate({ray * 30 + 15})"
          d="M0 -16q2-24 12-46"
        />
      }
    }
  </g>
}
