// The player's drawing.
import ../rules/grid { all_spots }
import ../rules/layout { Layout }
import ../rules/runs { Run, all_runs, is_capped }
import ../rules/wall { Wall }
import ./geometry { facing, move_to, path_of, x_of, y_of }

pub view Chalk(wall: Wall, drawing: Layout) {
  <g class="chalk">
    <path class="edge" d={path_of(drawing.pipes)}/>
    <path class="line" d={path_of(drawing.pipes)}/>
    for spot in all_spots() key spot {
      if drawing.pipe_count_at(spot) == 3 {
        <circle class="tee" transform={move_to(spot)} r="8"/>
      } else if is_capped(wall, drawing, spot) {
        <path class="cap" transform={facing(spot, drawing.joined_to(spot)[0])} d="M0 -10v20"/>
      }
    }
    for i, run in all_runs(wall, drawing) key i { <Length run={run}/> }
  </g>
}

// The label goes beside the run's middle meter.
view Length(run: Run) {
  (from, to) = (run.spots[(run.meters() - 1) / 2], run.spots[(run.meters() + 1) / 2])
  (x, y) = ((x_of(from) + x_of(to)) / 2, (y_of(from) + y_of(to)) / 2)
  (across, down) = if from.row == to.row { (0, -10) } else { (15, 6) }

  <text class="length" x={x + across} y={y + down}>{run.meters()}</text>
}
