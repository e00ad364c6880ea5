// The parts of the plumbing that stick out of the wall.
import ../rules/grid { Spot }
import ./geometry { move_to }

pub view PipeEnd(spot: Spot, name: Str, is_knocked: Bool) {
  <g class="pipe-end" class.knocked={is_knocked} transform={move_to(spot)}>
    <circle class="shadow" cy="3" r="24"/>
    <circle class="flange" r="22"/>
    <path class="bolts" d="M-13 -13h0M13 -13h0M-13 13h0M13 13h0"/>
    <circle class="mouth" r="14"/>
    <text y="6.5">{name}</text>
  </g>
}

pub view Valve(spot: Spot, name: Str, is_shut: Bool) {
  <g class="valve" class.shut={is_shut} transform={move_to(spot)}>
    <circle class="shadow" cy="2" r="24"/>
    <g class="wheel">
      <circle r="19"/>
      <path d="M-24 0h48M0 -24v48"/>
    </g>
    <circle class="hub" r="11"/>
    <text y="6">{name}</text>
    if is_shut { <text class="tag" y="38">"shut"</text> }
  </g>
}
