// The player's work on one house, and the steps that change it.
import json { Json }
import ./comparison { every_echo_matches, telling_knock }
import ./fittings { Knock }
import ./grid { Spot }
import ./house { House }
import ./layout { Layout, Pipe, pipes_along }
import ./runs { Run, connected_runs, is_capped }
import ./stroke { Redrawn, chalk, has_no_room_for }
import ./verdict { verdict_on }

part hints, hint_chalk, stars

pub type Stars = Int where 0 <= it <= 3

pub type Job {
  // These belong to the latest try.
  pub readonly drawing: Layout,
  hint_count: Size,
  // The place in `hint_runs` of what each hint showed, but for any from older work. To ask what's
  // been shown, use `has_shown`.
  recorded_places: List<Size> = [],
  pub readonly cut: Spot?,
  // The most that any try before it earned, or none if it's the first.
  pub readonly earlier_best: Stars? = none,
}

pub Job is Json {
  hint_count as "hints"
  recorded_places as "picked"
}

pub fn Job.new() -> Job { Job { drawing: Layout(), hint_count: 0, cut: none } }

// Every try but the first is made after seeing the plumbing.
pub fn Job.is_practice(self) -> Bool { @earlier_best is not none }

pub fn Job.hint_costs_star(self) -> Bool { @hint_count == 0 and not @is_practice() }

// Older versions of the page counted a hint without recording its place. They always showed the
// runs in order, so these hints are the first ones.
fn Job.unrecorded_hints(self) -> Int { @hint_count - @recorded_places.size }

fn Job.has_shown(self, place: Size) -> Bool {
  place < @unrecorded_hints() or @recorded_places.has(place)
}

pub type Step = draw(Layout) | take_hint(is_agreed: Bool) | cut(Spot) | start_again

// This is the only way to change a job.
pub fn Job.apply(edit self, house: House, step: Step) {
  // A door's stars never go down, since `best` is never less than `earlier_best`.
  claim if (old self).best(house) is some(stars) {
    identical(self, old self) or (@earlier_best is some(kept) and kept >= stars)
  }

  // Once the plaster has been off, each later try is practice.
  claim @is_practice() == ((old self).is_practice() or (old @cut is not none and @cut is none))

  // No star is lost to a hint that wasn't agreed to.
  claim if old @hint_count == 0 and @hint_count > 0 { step is :take_hint(true) or @is_practice() }

  // A try has one cut, and nothing changes after it until the house is started again.
  claim if old @cut is not none and step is not :start_again { identical(self, old self) }
  claim if old @cut is not none and step is :start_again {
    @drawing.pipes.is_empty()
      and @hint_count == 0
      and @recorded_places.is_empty()
      and @cut is none
      and @best(house) == (old self).best(house)
  }

  // Until the cut, each other step is taken, and changes nothing else.
  spec is_allowed =
    step is :take_hint(is_agreed) and (is_agreed or not (old self).hint_costs_star())
  spec shown = if is_allowed { (old self).next_hint(house)?.place } else { none }
  claim if old @cut is none {
    @cut == (if step is :cut(spot) { some(spot) } else { none })
      and @hint_count == old @hint_count + (if shown is none { 0 } else { 1 })
      and (every place: Size {
        @has_shown(place) == ((old self).has_shown(place) or shown == place)
      })
      and @drawing == (if step is :draw(drawing) { drawing } else { old @drawing })
      and @earlier_best == old @earlier_best
  }

  // Starting again is the one step that comes after the cut, and never before it.
  if (@cut is not none) != (step is :start_again) { return }
  match step {
    :draw(drawing) => @drawing = drawing
    :take_hint(is_agreed) => {
      if @hint_costs_star() and not is_agreed { return }
      hint = @next_hint(house) else return
      @hint_count += 1
      @recorded_places.push(hint.place)
    }
    :cut(spot) => @cut = spot
    :start_again => self = Job { ..Job(), earlier_best: @best(house) }
  }
}
