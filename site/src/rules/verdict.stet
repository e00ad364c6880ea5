// What to tell the player about their drawing, after a knock.
import ./comparison { Fault, Mismatch, compare, echoes_match, every_echo_matches, telling_knock }
import ./fittings { Fitting, Knock, fitting_at }
import ./grid { Spot }
import ./house { House }
import ./layout { Layout, Pipe }
import ./runs { Run, caps_of, crooked_run, is_capped, loose_pipes }
import ./wording { knock_name }

pub type Verdict =
  | differs(Mismatch)
  | differs_elsewhere(Knock)
  | crooked(Run)
  | loose(List<Pipe>)
  | sounds_alike
  | matches

pub fn verdict_on(house: House, drawing: Layout, knock: Knock) -> Verdict {
  claim if compare(house, drawing, knock).earliest_mismatch() is some(first) {
    result == :differs(first)
  }

  // A difference is one that shows on this trace, or else on that of a knock that can be made.
  claim (result is :differs(_)) == not echoes_match(house, drawing, knock)
  claim if result is :differs_elsewhere(other) { not echoes_match(house, drawing, other) }
  claim if result is :differs_elsewhere(other) { house.wall.all_knocks().has(other) }
  claim (result is :crooked(_) | :loose(_) | :sounds_alike | :matches)
    == (echoes_match(house, drawing, knock) and every_echo_matches(house, drawing))

  // The right pipes are never said to sound wrong.
  claim if drawing.has_same_pipes(house.plumbing) {
    result is not :differs(_) | :differs_elsewhere(_)
  }

  // A match tells the player to cut at the drawn cap, so there's just one, and it's the real one.
  claim if result is :matches { has_just_the_real_cap(house, drawing) }
  claim if result is :matches {
    crooked_run(house.wall, drawing) is none and loose_pipes(house.wall, drawing).is_empty()
  }

  // Nothing else keeps a drawing from being called a match.
  claim if result is :crooked(run) { crooked_run(house.wall, drawing) == run }
  claim if result is :loose(pipes) {
    pipes == loose_pipes(house.wall, drawing) and not pipes.is_empty()
  }

  claim if result is :sounds_alike { not has_just_the_real_cap(house, drawing) }

  if compare(house, drawing, knock).earliest_mismatch() is some(mismatch) {
    return :differs(mismatch)
  }

  if telling_knock(house, drawing) is some(other) { return :differs_elsewhere(other) }
  if crooked_run(house.wall, drawing) is some(run) { return :crooked(run) }
  loose = loose_pipes(house.wall, drawing)
  if not loose.is_empty() { return :loose(loose) }

  // Only an unfair house could fail this, so looking at the hidden cap gives nothing away.
  caps = caps_of(house.wall, drawing)
  if caps.has(house.cap) and caps.all(cap => cap == house.cap) { :matches } else { :sounds_alike }
}

spec fn has_just_the_real_cap(house: House, drawing: Layout) -> Bool {
  every spot: Spot { is_capped(house.wall, drawing, spot) == (spot == house.cap) }
}

// Returns the spots of a layout from which an echo would first come back at this beat.
pub fn spots_answering(layout: Layout, knock: Knock, beat: Int) -> List<Spot> {
  distances = layout.distances_from(knock.at, stopping_at: knock.shut_valves)
  distances.keys().filter(spot => distances.get(spot) == beat / 2)
}

pub data Advice { title: Text, text: Text }

pub fn Verdict.advice(self, house: House, drawing: Layout, knock: Knock) -> Advice {
  match self {
    :differs(mismatch) => Advice {
      title: "The first difference is at beat {mismatch.beat}",
      text: "{fault_text(mismatch.fault)} {likely_causes(house, drawing, knock, mismatch)}",
    }
    :differs_elsewhere(other) => Advice {
      title: "This knock matches, but another doesn't",
      text: "Try a knock on {knock_name(house.wall, other)}.",
    }
    :crooked(_) => Advice {
      title: "It sounds right, but it bends too much",
      text: "The old plumber bent a pipe at most once between fittings, and his capped branch is straight. Look again at the run in pink.",
    }
    :loose(_) => Advice {
      title: "It sounds right, but some pipe is loose",
      text: "The real pipes are all in one piece. No knock reaches the pipe in pink, so rub it out.",
    }
    :sounds_alike => Advice {
      title: "It sounds right, but so does another layout",
      text: "The old plumber put the cap somewhere else. Look for another way to lay the pipes.",
    }
    :matches => Advice {
      title: "Every echo matches",
      text: "No knock can tell your drawing from the wall. Cut where you've drawn the cap.",
    }
  }
}

table fault_text(fault: Fault) -> Str {
  :missing     => "The wall has an echo that your drawing lacks."
  :extra       => "Your drawing has an echo where the wall is silent."
  :upside_down => "Your echo is on time, but the wrong way up."
  :too_weak    => "Your echo is weaker than the wall's."
  :too_strong  => "Your echo is stronger than the wall's."
}

type Cause = stray_tee | early_end | missing_cap | stray_cap | early_valve | missing_dip

// Echoes from the same distance add up, so any of the spots that answer together may be the wrong
// one. This returns a cause for each kind of spot that could be, and always at least one.
fn causes_among(drawn: [Fitting], is_wall_higher: Bool) -> List<Cause> {
  (suspects, lack) = if is_wall_higher {
    ([(Fitting.tee, Cause.stray_tee), (:open_end, :early_end)], Cause.missing_cap)
  } else {
    ([(Fitting.cap, Cause.stray_cap), (:shut_valve, :early_valve)], Cause.missing_dip)
  }

  var causes = suspects.filter(it => drawn.has(it.0)).map(it => it.1)
  if causes.is_empty() or drawn.has(:coupling) { causes.push(lack) }
  causes
}

// This goes by the traces and the drawing alone, so it gives away nothing that the player can't
// see.
fn likely_causes(house: House, drawing: Layout, knock: Knock, mismatch: Mismatch) -> Text {
  traces = compare(house, drawing, knock)
  is_wall_higher = traces.wall.strengths[mismatch.beat] > traces.drawing.strengths[mismatch.beat]
  drawn =
    spots_answering(drawing, knock, mismatch.beat).map(spot => fitting_at(drawing, knock, spot))
  there = "{mismatch.beat / 2} m from {house.wall.name_of(knock.at)}"
  cap = if knock.shut_valves.is_empty() { "a cap" } else { "a cap or a shut valve" }

  causes = causes_among(drawn, is_wall_higher)
  var text = first_cause_text(causes[0], there, cap)
  for cause in causes[1..] { text.add(" Or {other_cause_text(cause)} at that distance.") }
  text
}

fn first_cause_text(cause: Cause, there: Str, cap: Str) -> Text {
  match cause {
    :stray_tee => "You've drawn a tee {there}, and it may not belong there."
    :early_end => "You reach an open end {there}, which may be too soon."
    :missing_cap => "Look for {cap} {there}, counting along the pipes."
    :stray_cap => "Your pipe stops {there}, and a dead end answers like a cap. If it isn't one, carry it on or branch it."
    :early_valve => "You reach a shut valve {there}, which may be too soon."
    :missing_dip => "Look for a tee or an open end {there}, counting along the pipes."
  }
}

table other_cause_text(cause: Cause) -> Str {
  :stray_tee   => "check the tee"
  :early_end   => "check the open end"
  :missing_cap => "look for a cap"
  :stray_cap   => "check the cap"
  :early_valve => "check the shut valve"
  :missing_dip => "look for a tee"
}
