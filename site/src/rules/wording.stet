// How knocks, echoes and rules are put into words.
import ./comparison { Comparison }
import ./echoes { Beat, Trace, earshot }
import ./fittings { Knock }
import ./notebook { Line, Notebook }
import ./valve_notes { ValveNote }
import ./wall { Refusal, Wall }

pub const practice_note = "This try is practice: finding the cap earns one star and no more."

// Returns an echo's size as a percentage of the knock. A faint echo is never shown as nothing.
pub fn percent(level: F64) -> Text {
  size = level.abs() * 100.0
  if size < 0.5 { "<1" } else { size.to_fixed(0) }
}

fn echo_name(level: F64) -> Text {
  if level == 0.0 { return "nothing" }
  "a {if level > 0.0 { "peak" } else { "dip" }} of {percent(level)}%"
}

pub fn reading(traces: Comparison, beat: Beat) -> Text {
  "The wall returns {echo_name(traces.wall.level(beat))}, and your drawing {echo_name(traces.drawing.level(beat))}."
}

pub fn knock_name(wall: Wall, knock: Knock) -> Text {
  end = wall.name_of(knock.at)
  if wall.valves.is_empty() { return end }
  match knock.shut_valves.map(valve => wall.name_of(valve)) {
    [] => "{end} with no valve shut"
    [valve] => "{end} with valve {valve} shut"
    else => "{end} with both valves shut"
  }
}

pub fn first_echo_text(trace: Trace) -> Text {
  beat = trace.echo_beats().first() else return "no echo"
  "{if trace.strengths[beat] > 0 { "peak" } else { "dip" }} at {beat / 2} m"
}

pub fn result_text(line: Line) -> Text {
  if line.difference is some(beat) { "Differs at {beat / 2} m" } else { "Matches" }
}

pub fn count_text(book: Notebook) -> Text {
  untried = if book.untried == 0 { "none untried" } else { "{book.untried} untried" }
  if book.lines.is_empty() { return "None heard, {untried}" }
  verb = if book.matching() == 1 { "matches" } else { "match" }
  "{book.matching()} of {book.lines.size} {verb}, {untried}"
}

pub fn valve_note_text(wall: Wall, note: ValveNote) -> Text {
  (valve, end) = (wall.name_of(note.valve), wall.name_of(note.end))
  match note.answer {
    :at(beat) => "Valve {valve} is {beat / 2} m from {end}, along the pipes"
    :hidden_by(other) =>
      "Valve {valve} can't be heard from {end} while valve {wall.name_of(other)} is shut"
    :out_of_earshot => "Valve {valve} can't be heard from {end}, so it's over {earshot} m away"
  }
}

pub fn refusal_text(refusal: Refusal) -> Text {
  match refusal {
    :blocked(feature) => "No pipe can cross the {feature.name}."
    :end_is_full => "An exposed end has just one pipe."
    :valve_is_full => "A valve has just two pipes."
    :tee_is_full => "No more than three pipes can meet."
  }
}

expect echo_name(-1.0 / 3.0) == "a dip of 33%" and echo_name(0.001) == "a peak of <1%"
