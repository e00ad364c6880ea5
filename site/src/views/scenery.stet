// The house itself, with its front taken off like a doll's house.
import ../rules/grid { all_spots }
import ../rules/wall { Wall, rooms }
import ./geometry { meter, move_to, x_of, y_of }

// The house's number chooses its wallpaper. The children go over that, and under the windows.
pub view Scenery(wall: Wall, number: Int, children: view()) {
  <g aria-hidden="true">
    <Patterns/>
    <Outside/>
    for i, room in rooms key i {
      <g class="room paint-{(i + number) % 6}" transform={move_to(room.corner)}>
        <Room width={room.width * meter}/>
      </g>
    }
    children()
    for obstacle in wall.obstacles key obstacle.corner {
      <g class="obstacle" transform={move_to(obstacle.corner)}>
        match obstacle.feature {
          :window => <Casement/>
          :porthole => <Porthole/>
          :door => <Door number={number}/>
          :fireplace => <Fireplace/>
        }
      </g>
    }
    for spot in all_spots().filter(it => wall.obstacle_at(it) is none) key spot {
      <circle class="dot" cx={x_of(spot)} cy={y_of(spot)} r="2.5"/>
    }
  </g>
}

view Patterns() {
  <defs>
    <pattern id="stripes" width="20" height="20" patternUnits="userSpaceOnUse">
      <path d="M5 0v20" stroke="#ffffff0a" stroke-width="9"/>
    </pattern>
    <pattern id="trellis" width="20" height="30" patternUnits="userSpaceOnUse">
      <path d="M0 0l20 30M20 0l-20 30" stroke="#ffffff0f"/>
    </pattern>
    <pattern id="scallops" width="20" height="20" patternUnits="userSpaceOnUse">
      <path
        d="M0 0a10 10 0 0 0 20 0M-10 10a10 10 0 0 0 20 0a10 10 0 0 0 20 0"
        fill="none"
        stroke="#ffffff10"
      />
    </pattern>
    <pattern id="bricks" width="28" height="20" patternUnits="userSpaceOnUse">
      <rect width="28" height="20" fill="#6b3a2f"/>
      <path d="M0 1h28M0 11h28M7 1v10M21 11v10" stroke="#3d231e" stroke-width="1.5"/>
    </pattern>
    <radialGradient id="lamplight" cy="0.05" r="0.9">
      <stop offset="0" stop-color="#ffd98a" stop-opacity="0.2"/>
      <stop offset="1" stop-color="#000000" stop-opacity="0.2"/>
    </radialGradient>
  </defs>
}

view Outside() {
  <path class="stars" d="M12 52h0M96 10h0M210 14h0M338 6h0M470 15h0M622 9h0M676 34h0M708 12h0"/>
  <path d="M44 6a17 17 0 1 0 15 26a15 15 0 0 1-15-26" fill="#f3e3c3"/>
  <rect x="540" y="8" width="42" height="40" fill="url(#bricks)"/>
  <rect x="535" y="3" width="52" height="8" rx="2" fill="#8b8479"/>
  <rect x="14" y="80" width="692" height="384" fill="url(#bricks)"/>
  <path d="M2 80l100-52h516l100 52z" fill="#303d52"/>
  <path d="M2 80l100-52h516l100 52z" fill="url(#scallops)"/>
  <rect x="0" y="76" width="720" height="10" rx="3" fill="#a89b82"/>
  <rect x="6" y="452" width="708" height="16" rx="2" fill="#59595a"/>
  <rect x="0" y="466" width="720" height="10" rx="5" fill="#26402f"/>
}

view Room(width: Int) {
  <g transform="translate(-30 -30)">
    <rect class="paint" width={width} height="180"/>
    <rect class="paper" width={width} height="180"/>
    <rect width={width} height="180" fill="url(#lamplight)"/>
    <rect y="170" width={width} height="10" fill="#ffffff18"/>
    <path d="M{width / 2 - 11} 2a11 9 0 0 0 22 0z" fill="#ffe6ac"/>
    <rect width={width} height="180" fill="none" stroke="#241a16" stroke-width="5"/>
  </g>
}

view Casement() {
  <rect class="pane" x="-18" y="-28" width="96" height="54"/>
  <path class="stars" d="M6 -16h0M20 12h0M44 -10h0M58 14h0"/>
  <path class="bars" d="M30 -28v54M-18 -1h96"/>
  <path d="M-24 -32h24q-2 26-16 36l3 22h-11zM84 -32h-24q2 26 16 36l-3 22h11z" fill="#9c5a50"/>
  <path class="bars" d="M-27 -32h114M-26 28h112"/>
}

view Porthole() {
  <circle class="pane" r="22"/>
  <path class="stars" d="M-9 -10h0M10 8h0"/>
  <path class="bars" d="M0 -22v44M-22 0h44"/>
}

view Door(number: Int) {
  <path d="M-25 88v-92a25 25 0 0 1 50 0v92" fill="#62402b" stroke="#b8a888" stroke-width="4"/>
  <path d="M-14 14h28v24h-28zM-14 52h28v26h-28z" fill="#00000030"/>
  <circle cx="16" cy="45" r="3" fill="#d8b25c"/>
  <text class="door-number" y="2">{number}</text>
}

view Fireplace() {
  <rect x="-22" y="-18" width="104" height="106" fill="url(#bricks)"/>
  <rect x="-28" y="-26" width="116" height="10" rx="2" fill="#b8a888"/>
  <path d="M-2 88v-50a32 26 0 0 1 64 0v50z" fill="#160f0d"/>
  <path d="M14 82q-10-16 5-30q1 9 5 9q-3-15 9-26q0 14 10 23q11 12 3 24z" fill="#d9703a"/>
  <path d="M23 82q-5-10 8-22q11 13 6 22z" fill="#ffd27a"/>
  <path d="M10 83h40" stroke="#4b2f1f" stroke-width="7" stroke-linecap="round"/>
}
