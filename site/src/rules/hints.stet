// Which runs of pipe the hints show, and in what order.
part of job

// Each hint shows one more of these runs. The forgotten branch is never among them.
pub fn hint_runs(house: House) -> List<Run> {
  claim every run in result { not run.spots.has(house.cap) }
  claim every run: Run {
    run.spots.has(house.cap)
      or result.has(run) == connected_runs(house.wall, house.plumbing).has(run)
  }

  connected_runs(house.wall, house.plumbing).filter(run => not run.spots.has(house.cap))
}

pub fn Job.shown_runs(self, house: House) -> List<Run> {
  claim every run in result { not run.spots.has(house.cap) }
  claim every run: Run {
    result.has(run) == (any place, other in hint_runs(house) { other == run and @has_shown(place) })
  }

  var shown = List<Run>()
  for place, run in hint_runs(house) {
    if @has_shown(place) { shown.push(run) }
  }

  shown
}

fn is_chalked(run: Run, drawing: Layout) -> Bool {
  pipes_along(run.spots).all(pipe => drawing.pipes.has(pipe))
}

// A hint adds nothing if its run is already chalked.
pub data Hint { place: Size, adds_nothing: Bool }

// Returns the first run that's neither shown nor chalked, or else the first that isn't shown.
pub fn Job.next_hint(self, house: House) -> Hint? {
  spec runs = hint_runs(house)

  // Whether there's a hint to take doesn't depend on the drawing.
  claim (result is none) == (every place in 0..runs.size { @has_shown(place) })
  claim if result is some(hint) {
    hint.place < runs.size
      and not @has_shown(hint.place)
      and hint.adds_nothing == is_chalked(runs[hint.place], @drawing)
  }

  // It passes over only runs that are chalked, and settles for a chalked one only if all are.
  claim if result is some(hint) {
    every place, run in runs {
      @has_shown(place)
        or (if hint.adds_nothing {
          place >= hint.place and is_chalked(run, @drawing)
        } else {
          place >= hint.place or is_chalked(run, @drawing)
        })
    }
  }

  var fallback: Hint? = none
  for place, run in hint_runs(house) {
    if @has_shown(place) { continue }
    if not is_chalked(run, @drawing) { return Hint { place, adds_nothing: false } }
    if fallback is none { fallback = Hint { place, adds_nothing: true } }
  }

  fallback
}

// Whether every run that hints can show is chalked, shown or not.
pub fn Job.has_all_that_hints_show(self, house: House) -> Bool {
  claim result == (every run in hint_runs(house) { is_chalked(run, @drawing) })

  // It's never said while a hint could show something new.
  claim if result and @next_hint(house) is some(hint) { hint.adds_nothing }

  hint_runs(house).all(run => is_chalked(run, @drawing))
}
