// A layout is a set of soldered pipes. The hidden plumbing is one, and so is the player's drawing.
import json { Json }
import ./grid { Spot }

// Every pipe is one meter long, so every length of plumbing is a whole number of meters. A pipe
// goes rightward or downward, which gives it just one spelling.
pub data Pipe { from: Spot, to: Spot } where leads_to(from, to)
pub Pipe is Json

fn leads_to(from: Spot, to: Spot) -> Bool {
  from.distance_to(to) == 1 and from.column <= to.column and from.row <= to.row
}

pub fn pipe_between(a: Spot, b: Spot) -> Pipe? {
  claim (result is not none) == (a.distance_to(b) == 1)
  claim if result is some(pipe) { pipe.touches(a) and pipe.touches(b) }

  if leads_to(a, b) { return Pipe { from: a, to: b } }
  if leads_to(b, a) { return Pipe { from: b, to: a } }
  none
}

pub fn Pipe.touches(self, spot: Spot) -> Bool { @from == spot or @to == spot }

// Returns the pipes from each spot of a path to the next, which has to be its neighbor.
pub fn pipes_along(path: [Spot]) -> List<Pipe> {
  var pipes = List<Pipe>()
  for i in 1..path.size {
    pipes.push(pipe_between(path[i - 1], path[i]) else panic("the path has a gap"))
  }

  pipes
}

pub type Layout { pub readonly pipes: List<Pipe> }
  // The largest junction is a tee.
  claim every spot: Spot { @pipes.count(pipe => pipe.touches(spot)) <= 3 }
  // No pipe is listed twice, which would count it twice at a junction.
  claim every later in 0..@pipes.size {
    every earlier in 0..later { @pipes[earlier] != @pipes[later] }
  }

// A layout is saved as its pipes, which are laid again one at a time when it's read.
pub Layout is StandIn {
  fn stand_in(self) -> List<Pipe> { copy @pipes }

  fn from_stand_in(take pipes: List<Pipe>) -> Layout? {
    var layout = Layout()
    for pipe in pipes {
      if not layout.add(pipe) { return none }
    }

    layout
  }
}

pub fn Layout.new() -> Layout { Layout { pipes: [] } }

pub fn Layout.joined_to(self, spot: Spot) -> List<Spot> {
  @pipes
    .filter(pipe => pipe.touches(spot))
    .map(pipe => if pipe.from == spot { pipe.to } else { pipe.from })
}

pub fn Layout.pipe_count_at(self, spot: Spot) -> Int { @pipes.count(pipe => pipe.touches(spot)) }

// Returns whether the layout now has the pipe. It refuses one that would be a junction's fourth.
pub fn Layout.add(edit self, pipe: Pipe) -> Bool {
  claim result == @pipes.has(pipe)
  claim result
    == ((old @pipes).has(pipe)
      or (old @pipe_count_at(pipe.from) < 3 and old @pipe_count_at(pipe.to) < 3))
  claim every other: Pipe {
    other == pipe or @pipes.has(other) == (old @pipes).has(other)
  }

  if @pipes.has(pipe) { return true }
  if @pipe_count_at(pipe.from) == 3 or @pipe_count_at(pipe.to) == 3 { return false }
  @pipes.push(pipe)
  true
}

pub fn Layout.remove(edit self, pipe: Pipe) {
  claim every other: Pipe {
    @pipes.has(other) == (other != pipe and (old @pipes).has(other))
  }

  @pipes.retain(other => other != pipe)
}

// Returns the meters of pipe on the shortest way to each spot that can be reached.
pub fn Layout.distances_from(self, start: Spot, stopping_at: [Spot] = []) -> Map<Spot, Int> {
  var distances = Map<Spot, Int>(), waiting = Deque<(Spot, Int)>()
  waiting.push_back((start, 0))
  while waiting.pop_front() is some((spot, meters)) {
    if distances.has(spot) { continue }
    distances[spot] = meters
    if stopping_at.has(spot) { continue }
    for next in @joined_to(spot) { waiting.push_back((next, meters + 1)) }
  }

  distances
}

// Whether two layouts have the same pipes, whatever order they were laid in.
pub spec fn Layout.has_same_pipes(self, other: Layout) -> Bool {
  every pipe: Pipe { @pipes.has(pipe) == other.pipes.has(pipe) }
}
