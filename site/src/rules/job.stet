// The player's work on one house.
import json { Json }
import ./comparison { every_echo_matches, telling_knock }
import ./fittings { Knock }
import ./grid { Spot }
import ./house { House }
import ./layout { Layout }
import ./runs { Run, connected_runs, is_capped }
import ./verdict { verdict_on }

pub type Job { pub readonly drawing: Layout, pub readonly hints: Size, pub readonly cut: Spot? }
pub Job is Json

pub fn Job.new() -> Job { Job { drawing: Layout(), hints: 0, cut: none } }

pub type Step = draw(Layout) | take_hint | cut(Spot)

// This is the only way to change a job.
pub fn Job.apply(edit self, step: Step) {
  // There's one cut, and nothing changes after it.
  claim if old @cut is not none { identical(self, old self) }
  claim if old @cut is none {
    @cut == (if step is :cut(spot) { some(spot) } else { none })
  }

  claim @hints >= old @hints

  // Until then, each step is taken, and changes nothing else.
  claim if old @cut is none {
    @hints == old @hints + (if step is :take_hint { 1 } else { 0 })
      and @drawing == (if step is :draw(drawing) { drawing } else { old @drawing })
  }

  if @cut is not none { return }
  match step {
    :draw(drawing) => @drawing = drawing
    :take_hint => @hints += 1
    :cut(spot) => @cut = spot
  }
}

// Each hint shows one more of these runs. The forgotten branch is never among them.
pub fn hint_runs(house: House) -> List<Run> {
  claim every run in result { not run.spots.has(house.cap) }
  claim every run: Run {
    run.spots.has(house.cap)
      or result.has(run) == connected_runs(house.wall, house.plumbing).has(run)
  }

  connected_runs(house.wall, house.plumbing).filter(run => not run.spots.has(house.cap))
}

pub type Find = cap | live_pipe | nothing

pub data Outcome { find: Find, drawing_matches: Bool, is_unaided: Bool }

// Returns none until the cut is made.
pub fn Job.outcome(self, house: House) -> Outcome? {
  claim (result?.find == :cap) == (@cut == house.cap)
  claim (result is none) == (@cut is none)
  claim if @cut is some(spot) and spot != house.cap {
    (result?.find == :live_pipe) == (any pipe in house.plumbing.pipes { pipe.touches(spot) })
  }

  claim if result is some(it) {
    it.drawing_matches == every_echo_matches(house, @drawing) and it.is_unaided == (@hints == 0)
  }

  spot = try @cut
  Outcome {
    find: if spot == house.cap {
      :cap
    } else if house.plumbing.pipe_count_at(spot) > 0 {
      :live_pipe
    } else {
      :nothing
    },
    drawing_matches: telling_knock(house, @drawing) is none,
    is_unaided: @hints == 0,
  }
}

// "Every echo matches. Cut where you've drawn the cap" is advice that wins.
pub proof fn cutting_as_advised_wins(house: House, job: Job, knock: Knock, spot: Spot) {
  require verdict_on(house, job.drawing, knock) is :matches
  require is_capped(house.wall, job.drawing, spot) and job.cut == spot
  claim job.outcome(house) is some(Outcome { find: :cap, drawing_matches: true, .. })
}

pub fn Outcome.stars(self) -> Int {
  claim (result > 0) == (@find == :cap)
  claim 0 <= result <= 3
  claim (result >= 2) == (@find == :cap and (@drawing_matches or @is_unaided))
  claim (result == 3) == (@find == :cap and @drawing_matches and @is_unaided)

  if @find != :cap { return 0 }
  1 + [@drawing_matches, @is_unaided].count(is_earned => is_earned)
}
