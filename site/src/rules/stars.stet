// What a cut finds, and the stars that it earns.
part of job

pub type Find = cap | live_pipe | nothing

pub data Outcome { find: Find, drawing_matches: Bool, is_unaided: Bool, is_practice: Bool }

// Returns none until the cut is made.
pub fn Job.outcome(self, house: House) -> Outcome? {
  claim (result?.find == :cap) == (@cut == house.cap)
  claim (result is none) == (@cut is none)
  claim if @cut is some(spot) and spot != house.cap {
    (result?.find == :live_pipe) == (any pipe in house.plumbing.pipes { pipe.touches(spot) })
  }

  claim if result is some(it) {
    it.drawing_matches == every_echo_matches(house, @drawing)
      and it.is_unaided == (@hint_count == 0)
      and it.is_practice == @is_practice()
  }

  spot = try @cut
  Outcome {
    find: if spot == house.cap {
      :cap
    } else if house.plumbing.pipe_count_at(spot) > 0 {
      :live_pipe
    } else {
      :nothing
    },
    drawing_matches: telling_knock(house, @drawing) is none,
    is_unaided: @hint_count == 0,
    is_practice: @is_practice(),
  }
}

// "Every echo matches. Cut where you've drawn the cap" is advice that wins.
pub proof fn cutting_as_advised_wins(house: House, job: Job, knock: Knock, spot: Spot) {
  require verdict_on(house, job.drawing, knock) is :matches
  require is_capped(house.wall, job.drawing, spot) and job.cut == spot
  claim job.outcome(house) is some(Outcome { find: :cap, drawing_matches: true, .. })
}

pub fn Outcome.stars(self) -> Stars {
  claim (result > 0) == (@find == :cap)
  claim if @is_practice {
    result <= 1
  } else {
    (result >= 2) == (@find == :cap and (@drawing_matches or @is_unaided))
      and (result == 3) == (@find == :cap and @drawing_matches and @is_unaided)
  }

  if @find != :cap { return 0 }
  if @is_practice { return 1 }
  1 + [@drawing_matches, @is_unaided].count(is_earned => is_earned)
}

// Returns the most stars that any try has earned, or none if the house has never been cut.
pub fn Job.best(self, house: House) -> Stars? {
  claim every stars: Stars {
    (result is some(best) and best >= stars)
      == ((@earlier_best is some(earlier) and earlier >= stars)
        or (@outcome(house) is some(latest) and latest.stars() >= stars))
  }

  latest = @outcome(house) else return @earlier_best
  max(latest.stars(), @earlier_best else 0)
}
