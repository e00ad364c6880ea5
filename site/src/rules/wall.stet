// What anyone can see of a house, and where that allows a pipe to go.
import ./fittings { Knock }
import ./grid { Spot }
import ./layout { Layout, Pipe }

// A room is one story high. Pipes pass freely from one to another.
pub data Room { corner: Spot, width: Int }

pub const rooms = [
  Room { corner: Spot(0, 0), width: 4 },
  Room { corner: Spot(4, 0), width: 4 },
  Room { corner: Spot(8, 0), width: 3 },
  Room { corner: Spot(0, 3), width: 3 },
  Room { corner: Spot(3, 3), width: 4 },
  Room { corner: Spot(7, 3), width: 4 },
]

pub table Feature | width: Int | height: Int {
  window          | 2          | 1
  porthole        | 1          | 1
  door            | 1          | 2
  fireplace       | 2          | 2
}

// `corner` is the top left of the spots that it covers.
pub data Obstacle { feature: Feature, corner: Spot }

pub fn Obstacle.covers(self, spot: Spot) -> Bool {
  0 <= spot.column - @corner.column < @feature.width
    and 0 <= spot.row - @corner.row < @feature.height
}

pub data Wall { ends: List<Spot>, valves: List<Spot> = [], obstacles: List<Obstacle> = [] }

pub fn Wall.obstacle_at(self, spot: Spot) -> Feature? {
  @obstacles.first_where(obstacle => obstacle.covers(spot))?.feature
}

// The exposed ends and the valves are the fixtures.
pub fn Wall.has_fixture(self, spot: Spot) -> Bool { @ends.has(spot) or @valves.has(spot) }

// Ends are lettered and valves are numbered.
pub fn Wall.name_of(self, fixture: Spot) -> Text {
  if @ends.find(fixture) is some(index) { return "{Char(u8('A' + index))}" }
  "{(@valves.find(fixture) else panic("there's no fixture there")) + 1}"
}

// The same valves give the same knock, whatever order they were shut in.
pub fn Wall.knock(self, end: Spot, shut: [Spot]) -> Knock {
  claim result.at == end and result.open_ends == @ends
  claim every spot: Spot {
    result.shut_valves.has(spot) == (@valves.has(spot) and shut.has(spot))
  }

  Knock { at: end, open_ends: @ends, shut_valves: @valves.filter(valve => shut.has(valve)) }
}

// Returns a knock on each end with each setting of the valves.
pub fn Wall.all_knocks(self) -> List<Knock> {
  claim every end in @ends {
    every shut: List<Spot> { result.has(@knock(end, shut)) }
  }

  // It has none that the player couldn't make.
  claim every knock in result {
    @ends.has(knock.at) and any shut: List<Spot> { knock == @knock(knock.at, shut) }
  }

  var settings: List<List<Spot>> = [[]]
  for done, valve in @valves {
    invariant every shut: List<Spot> { settings.has(@valves[..done].filter(it => shut.has(it))) }

    settings += settings.map(shut => shut + [valve])
  }

  var knocks = List<Knock>()
  for done, shut in settings {
    invariant every setting in settings[..done] {
      every end in @ends { knocks.has(@knock(end, setting)) }
    }

    knocks += @ends.map(end => @knock(end, shut))
  }

  prove every end in @ends {
    every shut: List<Spot> { knocks.has(@knock(end, shut)) }
  } by {
    spec setting = @valves.filter(it => shut.has(it))
    prove @knock(end, setting) == @knock(end, shut)
  }

  knocks
}

pub type Refusal = blocked(Feature) | end_is_full | valve_is_full | tee_is_full

// Adds the pipe, or says why it can't go there.
pub fn Wall.lay(self, edit layout: Layout, pipe: Pipe) -> Refusal? {
  claim if result is none { layout.pipes.has(pipe) } else { identical(layout, old layout) }
  claim if @allows(old layout) { @allows(layout) }
  claim every other: Pipe {
    other == pipe or layout.pipes.has(other) == (old layout).pipes.has(other)
  }

  // It's refused only if it would break one of those rules.
  claim (result is none)
    == ((old layout).pipes.has(pipe) or every spot in [pipe.from, pipe.to] {
      @can_hold(spot, (old layout).pipe_count_at(spot) + 1)
    })

  if layout.pipes.has(pipe) { return none }
  if @refusal_at(layout, pipe.from) is some(refusal) { return refusal }
  if @refusal_at(layout, pipe.to) is some(refusal) { return refusal }
  if layout.add(pipe) { none } else { :tee_is_full }
}

fn Wall.refusal_at(self, layout: Layout, spot: Spot) -> Refusal? {
  if @obstacle_at(spot) is some(feature) { return :blocked(feature) }
  if @ends.has(spot) and layout.pipe_count_at(spot) >= 1 { return :end_is_full }
  if @valves.has(spot) and layout.pipe_count_at(spot) >= 2 { return :valve_is_full }
  none
}

// No pipe touches an obstacle, an end has at most one, a valve at most two, and a tee three.
pub spec fn Wall.can_hold(self, spot: Spot, pipes: Int) -> Bool {
  (pipes == 0 or every obstacle in @obstacles { not obstacle.covers(spot) })
    and (pipes <= 1 or not @ends.has(spot))
    and (pipes <= 2 or not @valves.has(spot))
    and pipes <= 3
}

pub spec fn Wall.allows(self, layout: Layout) -> Bool {
  every spot: Spot { @can_hold(spot, layout.pipe_count_at(spot)) }
}
