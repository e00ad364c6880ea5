// How a drawing's echoes differ from the wall's.
import ./echoes { Beat, Trace, echo, last_beat, same_pipes_echo_alike, trace_of }
import ./fittings { Knock }
import ./grid { Spot }
import ./house { House }
import ./layout { Layout }

pub data Comparison { wall: Trace, drawing: Trace }

pub fn compare(house: House, drawing: Layout, knock: Knock) -> Comparison {
  // Both go through one calculation, so the same pipes can't sound different.
  claim if drawing.has_same_pipes(house.plumbing) { result.wall == result.drawing } by {
    same_pipes_echo_alike(drawing, house.plumbing, knock)
  }

  claim every beat in 0..=last_beat {
    result.wall.strengths[beat] == echo(house.plumbing, knock, beat)
      and result.drawing.strengths[beat] == echo(drawing, knock, beat)
  }

  Comparison { wall: trace_of(house.plumbing, knock), drawing: trace_of(drawing, knock) }
}

// What's wrong with the drawing's echo.
pub type Fault = missing | extra | upside_down | too_weak | too_strong

spec fn Fault.describes(self, heard: Int, drawn: Int) -> Bool {
  match self {
    :missing => heard != 0 and drawn == 0
    :extra => heard == 0 and drawn != 0
    :upside_down => heard < 0 < drawn or drawn < 0 < heard
    :too_weak => 0 < drawn < heard or heard < drawn < 0
    :too_strong => 0 < heard < drawn or drawn < heard < 0
  }
}

pub data Mismatch { beat: Beat, fault: Fault }

pub fn Comparison.earliest_mismatch(self) -> Mismatch? {
  claim (result is none)
    == (every beat in 0..=last_beat { @wall.strengths[beat] == @drawing.strengths[beat] })
  claim if result is some(found) {
    @wall.strengths[found.beat] != @drawing.strengths[found.beat]
      and every beat in 0..found.beat { @wall.strengths[beat] == @drawing.strengths[beat] }
  }

  claim if result is some(found) {
    found.fault.describes(@wall.strengths[found.beat], @drawing.strengths[found.beat])
  }

  for beat in 0..=last_beat {
    (heard, drawn) = (@wall.strengths[beat], @drawing.strengths[beat])
    if heard != drawn { return Mismatch { beat, fault: fault_of(heard, drawn) } }
  }

  none
}

fn fault_of(heard: Int, drawn: Int) -> Fault {
  if drawn == 0 { return :missing }
  if heard == 0 { return :extra }
  if (heard > 0) != (drawn > 0) { return :upside_down }
  if drawn.abs() < heard.abs() { :too_weak } else { :too_strong }
}

// Returns a knock that tells the drawing from the hidden plumbing, if there's any.
pub fn telling_knock(house: House, drawing: Layout) -> Knock? {
  claim (result is none)
    == (every knock in house.wall.all_knocks() { sounds_right(house, drawing, knock) })
  claim if result is some(knock) { not sounds_right(house, drawing, knock) }
  claim if result is some(knock) { house.wall.all_knocks().has(knock) }
  claim (result is none) == every_echo_matches(house, drawing)

  house.wall.all_knocks().first_where(knock => not sounds_right(house, drawing, knock))
}

pub fn sounds_right(house: House, drawing: Layout, knock: Knock) -> Bool {
  claim result == echoes_match(house, drawing, knock)

  compare(house, drawing, knock).earliest_mismatch() is none
}

pub spec fn echoes_match(house: House, drawing: Layout, knock: Knock) -> Bool {
  every beat in 0..=last_beat {
    echo(house.plumbing, knock, beat) == echo(drawing, knock, beat)
  }
}

// This is for every end, with every setting of the valves.
pub spec fn every_echo_matches(house: House, drawing: Layout) -> Bool {
  every end in house.wall.ends {
    every shut: List<Spot> { echoes_match(house, drawing, house.wall.knock(end, shut)) }
  }
}
