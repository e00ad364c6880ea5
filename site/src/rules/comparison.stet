// How a drawing's echoes differ from the wall's.
import ./echoes { Beat, Trace, last_beat, trace_of }
import ./fittings { Knock }
import ./house { House }
import ./layout { Layout }

pub data Comparison { wall: Trace, drawing: Trace }

pub fn compare(house: House, drawing: Layout, knock: Knock) -> Comparison {
  // Both go through one calculation, so the same pipes can't sound different.
  claim if identical(drawing, house.plumbing) { result.wall == result.drawing }

  Comparison { wall: trace_of(house.plumbing, knock), drawing: trace_of(drawing, knock) }
}

// What's wrong with the drawing's echo.
pub type Fault = missing | extra | upside_down | too_weak | too_strong

pub data Mismatch { beat: Beat, fault: Fault }

pub fn Comparison.earliest_mismatch(self) -> Mismatch? {
  claim (result is none)
    == (every beat in 0..=last_beat { @wall.strengths[beat] == @drawing.strengths[beat] })
  claim if result is some(found) {
    @wall.strengths[found.beat] != @drawing.strengths[found.beat]
      and every beat in 0..found.beat { @wall.strengths[beat] == @drawing.strengths[beat] }
  }

  for beat in 0..=last_beat {
    (heard, drawn) = (@wall.strengths[beat], @drawing.strengths[beat])
    if heard != drawn { return Mismatch { beat, fault: fault_of(heard, drawn) } }
  }

  none
}

fn fault_of(heard: Int, drawn: Int) -> Fault {
  if drawn == 0 { return :missing }
  if heard == 0 { return :extra }
  if (heard > 0) != (drawn > 0) { return :upside_down }
  if drawn.abs() < heard.abs() { :too_weak } else { :too_strong }
}

// Returns a knock that tells the drawing from the hidden plumbing, if there's any.
pub fn telling_knock(house: House, drawing: Layout) -> Knock? {
  claim (result is none)
    == (every knock in house.wall.all_knocks() { sounds_right(house, drawing, knock) })
  claim if result is some(knock) { not sounds_right(house, drawing, knock) }

  house.wall.all_knocks().first_where(knock => not sounds_right(house, drawing, knock))
}

pub fn sounds_right(house: House, drawing: Layout, knock: Knock) -> Bool {
  compare(house, drawing, knock).earliest_mismatch() is none
}
