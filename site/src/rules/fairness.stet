// Whether a house's cap can be found by reason alone.
import ./echoes { earshot }
import ./grid { Heading, Spot }
import ./house { House }
import ./runs { Run, connected_runs, crooked_run }

// A house is fair if all of it can be heard from every end, it keeps the old plumber's habit, and
// every other way that he could have laid the same runs leaves the cap in the same place.
pub fn is_fair(house: House) -> Bool {
  house.wall.ends.all(end => is_all_in_earshot(house, end))
    and crooked_run(house.wall, house.plumbing) is none
    and possible_caps(house) == Set.of([house.cap])
}

fn is_all_in_earshot(house: House, end: Spot) -> Bool {
  distances = house.plumbing.distances_from(end)

  // Plumbing that's in one piece, with no loop, has one more spot than it has pipes.
  distances.size == house.plumbing.pipes.size + 1
    and distances.all((_, meters) => meters <= earshot)
}

// Part of another way to lay a house's runs. `places` says where each real fitting has gone.
type Attempt { places: Map<Spot, Spot>, taken: List<Spot> }

fn Attempt.place_of(self, fitting: Spot) -> Spot {
  @places.get(fitting) else panic("a run starts where none has finished")
}

fn possible_caps(house: House) -> Set<Spot> {
  start = house.wall.ends[0]
  var attempts: List<Attempt> = [
    Attempt { places: Map.of([start], spot => (spot, spot)), taken: [start] },
  ]
  for run in connected_runs(house.wall, house.plumbing) {
    attempts = attempts.flat_map(attempt => attempt.with_run(house, run))
  }

  Set.of(attempts.map(attempt => attempt.place_of(house.cap)))
}

// Returns each way to add a run that's as long as `real`, and leads to the same kind of fitting.
fn Attempt.with_run(self, house: House, real: Run) -> List<Attempt> {
  var attempts = List<Attempt>()
  for run in runs_of_length(@place_of(real.start()), real.meters()) {
    if not @can_replace(house, real, run) { continue }
    var attempt = Attempt { places: @places, taken: @taken + run.spots }
    attempt.places[real.finish()] = run.finish()
    attempts.push(attempt)
  }

  attempts
}

fn Attempt.can_replace(self, house: House, real: Run, run: Run) -> Bool {
  if real.finish() == house.cap and run.bends() > 0 { return false }
  finishes_well = if house.wall.has_fixture(real.finish()) {
    run.finish() == real.finish()
  } else {
    @is_free(house, run.finish())
  }

  finishes_well and run.spots[1..run.meters()].all(spot => @is_free(house, spot))
}

fn Attempt.is_free(self, house: House, spot: Spot) -> Bool {
  not @taken.has(spot) and not house.wall.has_fixture(spot) and house.wall.obstacle_at(spot) is none
}

// Returns every run from `start` that fits on the wall, and has at most one bend.
pub fn runs_of_length(start: Spot, meters: Int) -> List<Run> {
  var runs = List<Run>()
  for heading in Heading.all {
    if start.line(heading, meters) is some(spots) { runs.push(Run { spots }) }
    for to_bend in 1..meters {
      first = start.line(heading, to_bend) else break
      for turn in heading.turns() {
        second = first[to_bend].line(turn, meters - to_bend) else continue
        runs.push(Run { spots: first + second[1..] })
      }
    }
  }

  runs
}
