// What happens to a pulse when it reaches the end of a meter of pipe.
import ./grid { Spot }
import ./layout { Layout }

// Everything about a knock but the pipes: where it's struck, and what is open and shut.
pub data Knock { at: Spot, open_ends: List<Spot> = [], shut_valves: List<Spot> = [] }

// The thirds of a pulse that a fitting sends back, and passes on to each of its other pipes. The
// plumber's listening cup covers the end that was knocked, and swallows whatever comes back to it.
pub table Fitting | returns: Int | passes: Int {
  coupling        | 0            | 3
  tee             | -1           | 2
  cap             | 3            | 0
  shut_valve      | 3            | 0
  open_end        | -3           | 0
  listening_cup   | 0            | 0
}

// A tee returns part of a knock, and a cap and an open end return all of it, opposite ways up.
claim 0 < Fitting.tee.returns.abs() < 3
claim Fitting.cap.returns == 3 and Fitting.open_end.returns == -Fitting.cap.returns

// A tee neither makes energy nor loses it. Energy is the square of a pulse's strength.
claim Fitting.tee.returns * Fitting.tee.returns + 2 * Fitting.tee.passes * Fitting.tee.passes == 9

pub fn fitting_at(layout: Layout, knock: Knock, spot: Spot) -> Fitting {
  if spot == knock.at { return :listening_cup }
  if knock.open_ends.has(spot) { return :open_end }
  if knock.shut_valves.has(spot) { return :shut_valve }
  match layout.pipe_count_at(spot) {
    3 => :tee
    2 => :coupling
    else => :cap
  }
}
