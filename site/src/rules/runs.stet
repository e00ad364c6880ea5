// A run is the pipe from one fitting to the next, not counting couplings.
import ./grid { Spot, all_spots }
import ./layout { Layout, Pipe, pipes_along }
import ./wall { Wall }

pub data Run { spots: List<Spot> } where spots.size >= 2

pub fn Run.start(self) -> Spot { @spots[0] }

pub fn Run.finish(self) -> Spot { @spots[@spots.size - 1] }

pub fn Run.meters(self) -> Int { @spots.size - 1 }

pub fn Run.bends(self) -> Int {
  var bends = 0
  for i in 2..@spots.size {
    if @spots[i - 2].column != @spots[i].column and @spots[i - 2].row != @spots[i].row {
      bends += 1
    }
  }

  bends
}

// A pipe that stops anywhere but at an exposed end is capped.
pub fn is_capped(wall: Wall, layout: Layout, spot: Spot) -> Bool {
  layout.pipe_count_at(spot) == 1 and not wall.ends.has(spot)
}

pub fn caps_of(wall: Wall, layout: Layout) -> List<Spot> {
  claim every spot: Spot { result.has(spot) == is_capped(wall, layout, spot) }

  all_spots().filter(spot => is_capped(wall, layout, spot))
}

fn has_fitting(wall: Wall, layout: Layout, spot: Spot) -> Bool {
  layout.pipe_count_at(spot) != 2 or wall.has_fixture(spot)
}

// Returns the runs that a knock can reach. Each starts at an exposed end, or where an earlier one
// finished.
pub fn connected_runs(wall: Wall, layout: Layout) -> List<Run> {
  runs_from(wall, layout, wall.ends)
}

// Returns the pipes that no knock can reach.
pub fn loose_pipes(wall: Wall, layout: Layout) -> List<Pipe> {
  connected = connected_runs(wall, layout).flat_map(run => pipes_along(run.spots))
  layout.pipes.filter(pipe => not connected.has(pipe))
}

// This has the runs that lead to no exposed end too.
pub fn all_runs(wall: Wall, layout: Layout) -> List<Run> {
  runs_from(wall, layout, all_spots().filter(spot => has_fitting(wall, layout, spot)))
}

fn runs_from(wall: Wall, layout: Layout, starts: [Spot]) -> List<Run> {
  var runs = List<Run>(), followed = List<Pipe>(), waiting = starts.reversed()
  while waiting.pop() is some(start) {
    for next in layout.joined_to(start) {
      if followed.any(pipe => pipe.touches(start) and pipe.touches(next)) { continue }
      run = follow(wall, layout, start, next)
      followed += pipes_along(run.spots)
      waiting.push(run.finish())
      runs.push(run)
    }
  }

  runs
}

fn follow(wall: Wall, layout: Layout, start: Spot, second: Spot) -> Run {
  var spots: List<Spot> = [start, second]
  loop {
    (before, here) = (spots[spots.size - 2], spots[spots.size - 1])
    if has_fitting(wall, layout, here) { return Run { spots } }
    spots += layout.joined_to(here).filter(next => next != before)
  }
}

// Bends are silent, so echoes alone can't say where a pipe goes. What settles it is the old
// plumber's habit: no run has more than one bend, and the capped branch has none.
pub fn crooked_run(wall: Wall, layout: Layout) -> Run? {
  connected_runs(wall, layout).first_where(run => {
    run.bends() > (if is_capped(wall, layout, run.finish()) { 0 } else { 1 })
  })
}
