// Guesses what's wrong with a drawing, from the earliest echo that differs.
import ./comparison { Comparison }
import ./echoes { Beat, meters_away }
import ./fittings { Fitting, Knock, fitting_at }
import ./grid { Spot }
import ./layout { Layout }

pub type Cause = stray_tee | early_end | missing_cap | stray_cap | early_valve | missing_dip

// Returns at least one cause for the difference at this beat. It goes by the traces and the drawing
// alone, so it gives away nothing that the player can't see.
pub fn likely_causes(traces: Comparison, drawing: Layout, knock: Knock, beat: Beat) -> List<Cause> {
  drawn = spots_answering(drawing, knock, beat).map(spot => fitting_at(drawing, knock, spot))
  causes_among(drawn, traces.wall.strengths[beat] > traces.drawing.strengths[beat])
}

// Returns the spots of a layout from which an echo would first come back at this beat.
pub fn spots_answering(layout: Layout, knock: Knock, beat: Int) -> List<Spot> {
  distances = layout.distances_from(knock.at, stopping_at: knock.shut_valves)
  distances.keys().filter(spot => distances.get(spot) == meters_away(beat))
}

// Echoes from the same distance add up, so any of the spots that answer together may be the wrong
// one. This returns a cause for each kind of spot that could be.
fn causes_among(drawn: [Fitting], is_wall_higher: Bool) -> List<Cause> {
  (suspects, lack) = if is_wall_higher {
    ([(Fitting.tee, Cause.stray_tee), (:open_end, :early_end)], Cause.missing_cap)
  } else {
    ([(Fitting.cap, Cause.stray_cap), (:shut_valve, :early_valve)], Cause.missing_dip)
  }

  var causes = suspects.filter(it => drawn.has(it.0)).map(it => it.1)
  if causes.is_empty() or drawn.has(:coupling) { causes.push(lack) }
  causes
}
