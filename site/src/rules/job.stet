// The player's work on one house.
import json { Json }
import ./comparison { every_echo_matches, telling_knock }
import ./fittings { Knock }
import ./grid { Spot }
import ./house { House }
import ./layout { Layout, Pipe, pipes_along }
import ./runs { Run, connected_runs, is_capped }
import ./stroke { Redrawn, chalk, has_no_room_for }
import ./verdict { verdict_on }

pub type Stars = Int where 0 <= it <= 3

pub type Job {
  // These belong to the latest try.
  pub readonly drawing: Layout,
  pub readonly hints: Size,
  // What each hint showed, as a place in `hint_runs`. Older work only counted its hints, and those
  // showed the first runs.
  pub readonly picked: List<Size> = [],
  pub readonly cut: Spot?,
  // The most that any try before it earned, or none if it's the first.
  pub readonly earlier_best: Stars? = none,
}

pub Job is Json

pub fn Job.new() -> Job { Job { drawing: Layout(), hints: 0, cut: none } }

// Every try but the first is made after seeing the plumbing.
pub fn Job.is_practice(self) -> Bool { @earlier_best is not none }

pub fn Job.hint_costs_star(self) -> Bool { @hints == 0 and not @is_practice() }

pub type Step = draw(Layout) | take_hint(is_agreed: Bool) | cut(Spot) | start_again

// This is the only way to change a job.
pub fn Job.apply(edit self, house: House, step: Step) {
  // A door's stars never go down, since `best` is never less than `earlier_best`.
  claim if (old self).best(house) is some(stars) {
    identical(self, old self) or (@earlier_best is some(kept) and kept >= stars)
  }

  // Once the plaster has been off, each later try is practice.
  claim @is_practice() == ((old self).is_practice() or (old @cut is not none and @cut is none))

  // No star is lost to a hint that wasn't agreed to.
  claim if old @hints == 0 and @hints > 0 { step is :take_hint(true) or @is_practice() }

  // A try has one cut, and nothing changes after it until the house is started again.
  claim if old @cut is not none and step is not :start_again { identical(self, old self) }
  claim if old @cut is not none and step is :start_again {
    @drawing.pipes.is_empty()
      and @hints == 0
      and @picked.is_empty()
      and @cut is none
      and @best(house) == (old self).best(house)
  }

  // Until the cut, each other step is taken, and changes nothing else.
  spec is_allowed =
    step is :take_hint(is_agreed) and (is_agreed or not (old self).hint_costs_star())
  spec shown = if is_allowed { (old self).next_hint(house)?.place } else { none }
  claim if old @cut is none {
    @cut == (if step is :cut(spot) { some(spot) } else { none })
      and @hints == old @hints + (if shown is none { 0 } else { 1 })
      and (every place: Size {
        @has_shown(place) == ((old self).has_shown(place) or shown == place)
      })
      and @drawing == (if step is :draw(drawing) { drawing } else { old @drawing })
      and @earlier_best == old @earlier_best
  }

  // Starting again is the one step that comes after the cut, and never before it.
  if (@cut is not none) != (step is :start_again) { return }
  match step {
    :draw(drawing) => @drawing = drawing
    :take_hint(is_agreed) => {
      if @hint_costs_star() and not is_agreed { return }
      hint = @next_hint(house) else return
      @hints += 1
      @picked.push(hint.place)
    }
    :cut(spot) => @cut = spot
    :start_again => self = Job { ..Job(), earlier_best: @best(house) }
  }
}

// Each hint shows one more of these runs. The forgotten branch is never among them.
pub fn hint_runs(house: House) -> List<Run> {
  claim every run in result { not run.spots.has(house.cap) }
  claim every run: Run {
    run.spots.has(house.cap)
      or result.has(run) == connected_runs(house.wall, house.plumbing).has(run)
  }

  connected_runs(house.wall, house.plumbing).filter(run => not run.spots.has(house.cap))
}

fn Job.has_shown(self, place: Size) -> Bool { place < @hints - @picked.size or @picked.has(place) }

pub fn Job.shown_runs(self, house: House) -> List<Run> {
  claim every run in result { not run.spots.has(house.cap) }
  claim every run: Run {
    result.has(run) == (any place, other in hint_runs(house) { other == run and @has_shown(place) })
  }

  var shown = List<Run>()
  for place, run in hint_runs(house) {
    if @has_shown(place) { shown.push(run) }
  }

  shown
}

fn is_chalked(run: Run, drawing: Layout) -> Bool {
  pipes_along(run.spots).all(pipe => drawing.pipes.has(pipe))
}

pub data Hint { place: Size, is_chalked: Bool }

// Returns the first run that's neither shown nor chalked, or else the first that isn't shown.
pub fn Job.next_hint(self, house: House) -> Hint? {
  spec runs = hint_runs(house)

  // Whether there's a hint to take doesn't depend on the drawing.
  claim (result is none) == (every place in 0..runs.size { @has_shown(place) })
  claim if result is some(hint) {
    hint.place < runs.size
      and not @has_shown(hint.place)
      and hint.is_chalked == is_chalked(runs[hint.place], @drawing)
  }

  // It passes over only runs that are chalked, and settles for a chalked one only if all are.
  claim if result is some(hint) {
    every place, run in runs {
      @has_shown(place)
        or (if hint.is_chalked {
          place >= hint.place and is_chalked(run, @drawing)
        } else {
          place >= hint.place or is_chalked(run, @drawing)
        })
    }
  }

  var fallback: Hint? = none
  for place, run in hint_runs(house) {
    if @has_shown(place) { continue }
    if not is_chalked(run, @drawing) { return Hint { place, is_chalked: false } }
    if fallback is none { fallback = Hint { place, is_chalked: true } }
  }

  fallback
}

// Whether every run that hints can show is chalked, shown or not.
pub fn Job.has_all_that_hints_show(self, house: House) -> Bool {
  claim result == (every run in hint_runs(house) { is_chalked(run, @drawing) })

  // It's never said while a hint could show something new.
  claim if result and @next_hint(house) is some(hint) { hint.is_chalked }

  hint_runs(house).all(run => is_chalked(run, @drawing))
}

pub fn Job.has_hints_to_chalk(self, house: House) -> Bool {
  claim result == (any pipe: Pipe { @shows_pipe(house, pipe) and not @drawing.pipes.has(pipe) })

  @shown_runs(house).any(run => not is_chalked(run, @drawing))
}

spec fn Job.shows_pipe(self, house: House, pipe: Pipe) -> Bool {
  any run in @shown_runs(house) { pipes_along(run.spots).has(pipe) }
}

// Returns the drawing with the shown runs added, but for any meter that it has no room for.
pub fn Job.with_hints_chalked(self, house: House) -> Redrawn {
  claim if house.wall.allows(@drawing) { house.wall.allows(result.drawing) }

  // It rubs nothing out, and adds only pipe that a hint has shown.
  claim every pipe in @drawing.pipes { result.drawing.pipes.has(pipe) }
  claim every pipe in result.drawing.pipes { @drawing.pipes.has(pipe) or @shows_pipe(house, pipe) }

  // It never gives the cap away.
  claim every pipe in result.drawing.pipes {
    @drawing.pipes.has(pipe) or not pipe.touches(house.cap)
  }

  // A meter is left out only where there's no room for it, and just then is there a refusal.
  claim every pipe: Pipe {
    if @shows_pipe(house, pipe) {
      result.drawing.pipes.has(pipe) or has_no_room_for(pipe, result.drawing, house.wall)
    }
  }

  claim (result.refusal is none) == (every pipe: Pipe {
    result.drawing.pipes.has(pipe) or not @shows_pipe(house, pipe)
  })

  chalk(@shown_runs(house).flat_map(run => pipes_along(run.spots)), @drawing, house.wall)
}

pub type Find = cap | live_pipe | nothing

pub data Outcome { find: Find, drawing_matches: Bool, is_unaided: Bool, is_practice: Bool }

// Returns none until the cut is made.
pub fn Job.outcome(self, house: House) -> Outcome? {
  claim (result?.find == :cap) == (@cut == house.cap)
  claim (result is none) == (@cut is none)
  claim if @cut is some(spot) and spot != house.cap {
    (result?.find == :live_pipe) == (any pipe in house.plumbing.pipes { pipe.touches(spot) })
  }

  claim if result is some(it) {
    it.drawing_matches == every_echo_matches(house, @drawing)
      and it.is_unaided == (@hints == 0)
      and it.is_practice == @is_practice()
  }

  spot = try @cut
  Outcome {
    find: if spot == house.cap {
      :cap
    } else if house.plumbing.pipe_count_at(spot) > 0 {
      :live_pipe
    } else {
      :nothing
    },
    drawing_matches: telling_knock(house, @drawing) is none,
    is_unaided: @hints == 0,
    is_practice: @is_practice(),
  }
}

// "Every echo matches. Cut where you've drawn the cap" is advice that wins.
pub proof fn cutting_as_advised_wins(house: House, job: Job, knock: Knock, spot: Spot) {
  require verdict_on(house, job.drawing, knock) is :matches
  require is_capped(house.wall, job.drawing, spot) and job.cut == spot
  claim job.outcome(house) is some(Outcome { find: :cap, drawing_matches: true, .. })
}

pub fn Outcome.stars(self) -> Stars {
  claim (result > 0) == (@find == :cap)
  claim if @is_practice {
    result <= 1
  } else {
    (result >= 2) == (@find == :cap and (@drawing_matches or @is_unaided))
      and (result == 3) == (@find == :cap and @drawing_matches and @is_unaided)
  }

  if @find != :cap { return 0 }
  if @is_practice { return 1 }
  1 + [@drawing_matches, @is_unaided].count(is_earned => is_earned)
}

// Returns the most stars that any try has earned, or none if the house has never been cut.
pub fn Job.best(self, house: House) -> Stars? {
  claim every stars: Stars {
    (result is some(best) and best >= stars)
      == ((@earlier_best is some(earlier) and earlier >= stars)
        or (@outcome(house) is some(latest) and latest.stars() >= stars))
  }

  latest = @outcome(house) else return @earlier_best
  max(latest.stars(), @earlier_best else 0)
}
