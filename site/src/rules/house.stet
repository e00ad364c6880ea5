// A house is a wall and the plumbing that's hidden in it.
import ./grid { Spot, all_spots }
import ./layout { Layout, Pipe }
import ./wall { Feature, Obstacle, Wall }

pub data House { wall: Wall, plumbing: Layout, cap: Spot }

pub fn House.new(wall: Wall, pipes: [Pipe], cap: Spot) -> House {
  var plumbing = Layout()
  for pipe in pipes {
    if wall.lay(edit plumbing, pipe) is not none { panic("a house has a pipe that can't be laid") }
  }

  House { wall, plumbing, cap }
}

// Reads a plan that's written in the source, with a spot in every second column and line:
//
//     A-+-+-1-B     A to D are exposed ends, 1 and 2 are valves, and * is the cap.
//         |
//     w # * . .     An obstacle is its initial, with # for the rest of it.
pub fn House.from_plan(plan: Str) -> House {
  lines = plan.lines()
  wall = Wall {
    ends: "ABCD".bytes.filter_map(letter => find_mark(lines, letter)),
    valves: "12".bytes.filter_map(digit => find_mark(lines, digit)),
    obstacles: all_spots().filter_map(spot => obstacle_in(lines, spot)),
  }

  House(wall, pipes_in(lines), find_mark(lines, '*') else panic("the plan has no cap"))
}

fn mark_at(lines: [Str], spot: Spot, right: Int = 0, below: Int = 0) -> u8? {
  line = try lines.get(2 * spot.row + below)
  line.bytes.get(2 * spot.column + right)
}

fn find_mark(lines: [Str], mark: u8) -> Spot? {
  all_spots().first_where(spot => mark_at(lines, spot) == mark)
}

fn obstacle_in(lines: [Str], corner: Spot) -> Obstacle? {
  feature = try Feature.all.first_where(it => mark_at(lines, corner) == it.name[0])
  Obstacle { feature, corner }
}

fn pipes_in(lines: [Str]) -> List<Pipe> {
  var pipes = List<Pipe>()
  for from in all_spots() {
    if mark_at(lines, from, right: 1) == '-' {
      pipes.push(Pipe { from, to: Spot(from.column + 1, from.row) })
    }

    if mark_at(lines, from, below: 1) == '|' {
      pipes.push(Pipe { from, to: Spot(from.column, from.row + 1) })
    }
  }

  pipes
}
