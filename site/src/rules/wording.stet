// How knocks, echoes, rules and the advice are put into words.
import ./causes { Cause, likely_causes }
import ./comparison { Comparison, Fault, compare }
import ./echoes { Beat, Trace, earshot, meters_away }
import ./fittings { Knock }
import ./house { House }
import ./layout { Layout }
import ./notebook { Line, Notebook }
import ./valve_notes { ValveNote }
import ./verdict { Verdict }
import ./wall { Refusal, Wall }

pub const practice_note = "This try is practice: finding the cap earns one star and no more."

// Returns an echo's size as a percentage of the knock. A faint echo is never shown as nothing.
pub fn percent(level: F64) -> Text {
  size = level.abs() * 100.0
  if size < 0.5 { "<1" } else { size.to_fixed(0) }
}

fn echo_name(level: F64) -> Text {
  if level == 0.0 { return "nothing" }
  "a {if level > 0.0 { "peak" } else { "dip" }} of {percent(level)}%"
}

expect echo_name(-1.0 / 3.0) == "a dip of 33%" and echo_name(0.001) == "a peak of <1%"

pub fn reading(traces: Comparison, beat: Beat) -> Text {
  "The wall returns {echo_name(traces.wall.level(beat))}, and your drawing {echo_name(traces.drawing.level(beat))}."
}

pub fn knock_name(wall: Wall, knock: Knock) -> Text {
  end = wall.name_of(knock.at)
  if wall.valves.is_empty() { return end }
  match knock.shut_valves.map(valve => wall.name_of(valve)) {
    [] => "{end} with no valve shut"
    [valve] => "{end} with valve {valve} shut"
    else => "{end} with both valves shut"
  }
}

pub fn first_echo_text(trace: Trace) -> Text {
  beat = trace.echo_beats().first() else return "no echo"
  "{if trace.strengths[beat] > 0 { "peak" } else { "dip" }} at {meters_away(beat)} m"
}

pub fn result_text(line: Line) -> Text {
  if line.difference is some(beat) { "Differs at {meters_away(beat)} m" } else { "Matches" }
}

pub fn count_text(book: Notebook) -> Text {
  untried = if book.untried == 0 { "none untried" } else { "{book.untried} untried" }
  if book.lines.is_empty() { return "None heard, {untried}" }
  verb = if book.matching() == 1 { "matches" } else { "match" }
  "{book.matching()} of {book.lines.size} {verb}, {untried}"
}

pub fn valve_note_text(wall: Wall, note: ValveNote) -> Text {
  (valve, end) = (wall.name_of(note.valve), wall.name_of(note.end))
  match note.answer {
    :at(beat) => "Valve {valve} is {meters_away(beat)} m from {end}, along the pipes"
    :hidden_by(other) =>
      "Valve {valve} can't be heard from {end} while valve {wall.name_of(other)} is shut"
    :out_of_earshot => "Valve {valve} can't be heard from {end}, so it's over {earshot} m away"
  }
}

pub fn refusal_text(refusal: Refusal) -> Text {
  match refusal {
    :blocked(feature) => "No pipe can cross the {feature.name}."
    :end_is_full => "An exposed end has just one pipe."
    :valve_is_full => "A valve has just two pipes."
    :tee_is_full => "No more than three pipes can meet."
  }
}

pub data Advice { title: Text, text: Text }

pub fn advice_on(verdict: Verdict, house: House, drawing: Layout, knock: Knock) -> Advice {
  match verdict {
    :differs(mismatch) => Advice {
      title: "The first difference is at beat {mismatch.beat}",
      text: "{fault_text(mismatch.fault)} {causes_text(house, drawing, knock, mismatch.beat)}",
    }
    :differs_elsewhere(other) => Advice {
      title: "This knock matches, but another doesn't",
      text: "Try a knock on {knock_name(house.wall, other)}.",
    }
    :crooked(_) => Advice {
      title: "It sounds right, but it bends too much",
      text: "The old plumber bent a pipe at most once between fittings, and his capped branch is straight. Look again at the run in pink.",
    }
    :loose(_) => Advice {
      title: "It sounds right, but some pipe is loose",
      text: "The real pipes are all in one piece. No knock reaches the pipe in pink, so rub it out.",
    }
    :sounds_alike => Advice {
      title: "It sounds right, but so does another layout",
      text: "The old plumber put the cap somewhere else. Look for another way to lay the pipes.",
    }
    :matches => Advice {
      title: "Every echo matches",
      text: "No knock can tell your drawing from the wall. Cut where you've drawn the cap.",
    }
  }
}

table fault_text(fault: Fault) -> Str {
  :missing     => "The wall has an echo that your drawing lacks."
  :extra       => "Your drawing has an echo where the wall is silent."
  :upside_down => "Your echo is on time, but the wrong way up."
  :too_weak    => "Your echo is weaker than the wall's."
  :too_strong  => "Your echo is stronger than the wall's."
}

fn causes_text(house: House, drawing: Layout, knock: Knock, beat: Beat) -> Text {
  causes = likely_causes(compare(house, drawing, knock), drawing, knock, beat)
  there = "{meters_away(beat)} m from {house.wall.name_of(knock.at)}"
  cap = if knock.shut_valves.is_empty() { "a cap" } else { "a cap or a shut valve" }

  var text = first_cause_text(causes[0], there, cap)
  for cause in causes[1..] { text.add(" Or {other_cause_text(cause)} at that distance.") }
  text
}

fn first_cause_text(cause: Cause, there: Str, cap: Str) -> Text {
  match cause {
    :stray_tee => "You've drawn a tee {there}, and it may not belong there."
    :early_end => "You reach an open end {there}, which may be too soon."
    :missing_cap => "Look for {cap} {there}, counting along the pipes."
    :stray_cap => "Your pipe stops {there}, and a dead end answers like a cap. If it isn't one, carry it on or branch it."
    :early_valve => "You reach a shut valve {there}, which may be too soon."
    :missing_dip => "Look for a tee or an open end {there}, counting along the pipes."
  }
}

table other_cause_text(cause: Cause) -> Str {
  :stray_tee   => "check the tee"
  :early_end   => "check the open end"
  :missing_cap => "look for a cap"
  :stray_cap   => "check the cap"
  :early_valve => "check the shut valve"
  :missing_dip => "look for a tee"
}
