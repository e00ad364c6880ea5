// Makes up houses at random, and keeps the first that's fair.
import random { Rng }
import ./fairness { is_fair, runs_of_length }
import ./grid { Spot, all_spots }
import ./house { House }
import ./layout { pipes_along }
import ./runs { Run }
import ./wall { Feature, Obstacle, Room, Wall, rooms }

pub type EndCount = Int where 2 <= it <= 4
pub type ValveCount = Int where 0 <= it <= 2

// The same seed always gives the same house.
pub fn build_house(seed: Int, ends: EndCount, valves: ValveCount) -> House {
  var rng = random.new(seed)
  loop {
    if propose(edit rng, ends, valves) is some(house) and is_fair(house) { return house }
  }
}

type Draft { wall: Wall, runs: List<Run> = [] }

// Lays a main pipe between two ends, with a row of tees on it. One tee leads to the cap, and each
// of the others to another end. Returns none if it runs out of room.
fn propose(edit rng: Rng, ends: EndCount, valves: ValveCount) -> House? {
  var draft = Draft { wall: Wall { ends: [], obstacles: furnish(edit rng) } }
  var here = try rng.choice(all_spots().filter(spot => draft.is_free(spot)))
  draft.wall.ends.push(here)

  var tees = List<Spot>()
  for _ in 1..ends {
    here = try draft.add_run(edit rng, here, _ => true)
    tees.push(here)
  }

  rng.shuffle(edit tees)
  for tee in tees[1..] + [here] { _ = try draft.add_end(edit rng, tee) }
  for _ in 0..valves { _ = try draft.add_valve(edit rng) }
  cap = try draft.add_run(edit rng, tees[0], run => run.bends() == 0)
  draft.finish(cap)
}

fn furnish(edit rng: Rng) -> List<Obstacle> {
  var upstairs: List<Feature> = [:window, :window, :porthole]
  var downstairs: List<Feature> = [:door, :fireplace, :window]
  rng.shuffle(edit upstairs)
  rng.shuffle(edit downstairs)

  var obstacles = List<Obstacle>()
  for i, feature in upstairs + downstairs { obstacles.push(place(edit rng, feature, rooms[i])) }
  obstacles
}

// Everything starts in its room's middle row, so doors and fireplaces stand on the floor.
fn place(edit rng: Rng, feature: Feature, room: Room) -> Obstacle {
  column = room.corner.column + rng.below(room.width - feature.width + 1)
  Obstacle { feature, corner: Spot(column, room.corner.row + 1) }
}

fn Draft.is_free(self, spot: Spot) -> Bool {
  @wall.obstacle_at(spot) is none and not @runs.any(run => run.spots.has(spot))
}

// Returns where the new run finishes.
fn Draft.add_run(edit self, edit rng: Rng, start: Spot, suits: fn(Run) -> Bool) -> Spot? {
  choices = runs_of_length(start, 2 + rng.below(4))
    .filter(run => suits(run) and run.spots[1..].all(spot => @is_free(spot)))
  chosen = try rng.choice(choices)
  @runs.push(chosen)
  chosen.finish()
}

// Fixtures are kept apart, to leave room for their labels and for a finger.
fn is_roomy(wall: Wall, spot: Spot) -> Bool {
  (wall.ends + wall.valves).all(fixture => fixture.distance_to(spot) >= 3)
}

fn Draft.add_end(edit self, edit rng: Rng, tee: Spot) -> Spot? {
  wall = copy @wall
  end = try @add_run(edit rng, tee, run => is_roomy(wall, run.finish()))
  @wall.ends.push(end)
  end
}

fn Draft.add_valve(edit self, edit rng: Rng) -> Spot? {
  couplings =
    @runs.flat_map(run => run.spots[1..run.meters()].filter(spot => is_roomy(@wall, spot)))
  valve = try rng.choice(couplings)
  @wall.valves.push(valve)
  valve
}

fn Draft.finish(edit self, cap: Spot) -> House {
  // The fixtures are named from left to right.
  @wall.ends.sort_by(spot => (spot.column, spot.row))
  @wall.valves.sort_by(spot => (spot.column, spot.row))
  House(@wall, @runs.flat_map(run => pipes_along(run.spots)), cap)
}
