// One drag of the chalk or the cloth across the wall.
import ./grid { Heading, Spot }
import ./layout { Layout, Pipe, pipes_along }
import ./wall { Refusal, Wall }

pub type Stroke { path: List<Spot>, is_erasing: Bool } where path.size >= 1

pub fn Stroke.new(start: Spot, is_erasing: Bool = false) -> Stroke {
  Stroke { path: [start], is_erasing }
}

fn Stroke.tip(self) -> Spot { @path[@path.size - 1] }

// A quick pointer skips spots, so this fills them in. Chalk that backs up takes its line with it.
pub fn Stroke.extend_to(edit self, target: Spot) {
  while @tip() != target {
    next = @tip().next(heading_toward(@tip(), target)) else panic("the target is off the wall")
    is_backing_up = not @is_erasing and @path.size >= 2 and @path[@path.size - 2] == next
    if is_backing_up { _ = @path.pop() } else { @path.push(next) }
  }
}

fn heading_toward(from: Spot, to: Spot) -> Heading {
  (across, down) = (to.column - from.column, to.row - from.row)
  if across.abs() >= down.abs() {
    return if across > 0 { :right } else { :left }
  }

  if down > 0 { :down } else { :up }
}

// `refusal` is the reason for the first pipe that had to be left out.
pub data Redrawn { drawing: Layout, refusal: Refusal? = none }

pub fn Stroke.applied_to(self, drawing: Layout, wall: Wall) -> Redrawn {
  claim if wall.allows(drawing) { wall.allows(result.drawing) }

  // Chalk never takes a pipe away, and the cloth never adds one.
  claim every pipe: Pipe {
    if @is_erasing {
      drawing.pipes.has(pipe) or not result.drawing.pipes.has(pipe)
    } else {
      result.drawing.pipes.has(pipe) or not drawing.pipes.has(pipe)
    }
  }

  // Neither changes a pipe that's off its path, and the cloth takes every one that's on it.
  claim every pipe: Pipe {
    if pipes_along(@path).has(pipe) {
      not (@is_erasing and result.drawing.pipes.has(pipe))
    } else {
      result.drawing.pipes.has(pipe) == drawing.pipes.has(pipe)
    }
  }

  // Chalk leaves out no pipe without saying why.
  claim if not @is_erasing and result.refusal is none {
    every pipe in pipes_along(@path) { result.drawing.pipes.has(pipe) }
  }

  if not @is_erasing { return chalk(pipes_along(@path), drawing, wall) }
  var redrawn = Redrawn { drawing }
  for pipe in pipes_along(@path) { redrawn.drawing.remove(pipe) }
  redrawn
}

// Adds each of the pipes that the drawing has room for.
pub fn chalk(pipes: [Pipe], drawing: Layout, wall: Wall) -> Redrawn {
  claim if wall.allows(drawing) { wall.allows(result.drawing) }
  claim every pipe in drawing.pipes { result.drawing.pipes.has(pipe) }
  claim every pipe in result.drawing.pipes { drawing.pipes.has(pipe) or pipes.has(pipe) }
  claim every pipe in pipes {
    result.drawing.pipes.has(pipe) or has_no_room_for(pipe, result.drawing, wall)
  }

  claim (result.refusal is none) == (every pipe in pipes { result.drawing.pipes.has(pipe) })

  var redrawn = Redrawn { drawing }
  for done, pipe in pipes {
    invariant every tried in pipes[..done] {
      redrawn.drawing.pipes.has(tried) != has_no_room_for(tried, redrawn.drawing, wall)
    }

    invariant (redrawn.refusal is none)
      == (every tried in pipes[..done] { redrawn.drawing.pipes.has(tried) })

    if wall.lay(edit redrawn.drawing, pipe) is some(refusal) and redrawn.refusal is none {
      redrawn.refusal = refusal
    }
  }

  redrawn
}

// Whether the drawing lacks the pipe, and one of its spots can hold no more.
pub spec fn has_no_room_for(pipe: Pipe, drawing: Layout, wall: Wall) -> Bool {
  not drawing.pipes.has(pipe) and any spot in [pipe.from, pipe.to] {
    not wall.can_hold(spot, drawing.pipe_count_at(spot) + 1)
  }
}

test "a stroke joins any two spots by a shortest way" (from: Spot, to: Spot) {
  var stroke = Stroke(from)
  stroke.extend_to(to)
  drawing = stroke.applied_to(Layout(), Wall { ends: [] }).drawing
  expect drawing.pipes.size == from.distance_to(to) and drawing.distances_from(from).has(to)
}
