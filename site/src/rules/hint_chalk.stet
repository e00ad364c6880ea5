// What "Chalk the hints" adds to the drawing.
part of job

pub fn Job.has_hints_to_chalk(self, house: House) -> Bool {
  claim result == (any pipe: Pipe { @shows_pipe(house, pipe) and not @drawing.pipes.has(pipe) })

  @shown_runs(house).any(run => not is_chalked(run, @drawing))
}

spec fn Job.shows_pipe(self, house: House, pipe: Pipe) -> Bool {
  any run in @shown_runs(house) { pipes_along(run.spots).has(pipe) }
}

// Returns the drawing with the shown runs added, but for any meter that it has no room for.
pub fn Job.with_hints_chalked(self, house: House) -> Redrawn {
  claim if house.wall.allows(@drawing) { house.wall.allows(result.drawing) }

  // It rubs nothing out, and adds only pipe that a hint has shown.
  claim every pipe in @drawing.pipes { result.drawing.pipes.has(pipe) }
  claim every pipe in result.drawing.pipes { @drawing.pipes.has(pipe) or @shows_pipe(house, pipe) }

  // It never gives the cap away.
  claim every pipe in result.drawing.pipes {
    @drawing.pipes.has(pipe) or not pipe.touches(house.cap)
  }

  // A meter is left out only where there's no room for it, and just then is there a refusal.
  claim every pipe: Pipe {
    if @shows_pipe(house, pipe) {
      result.drawing.pipes.has(pipe) or has_no_room_for(pipe, result.drawing, house.wall)
    }
  }

  claim (result.refusal is none) == (every pipe: Pipe {
    result.drawing.pipes.has(pipe) or not @shows_pipe(house, pipe)
  })

  chalk(@shown_runs(house).flat_map(run => pipes_along(run.spots)), @drawing, house.wall)
}
