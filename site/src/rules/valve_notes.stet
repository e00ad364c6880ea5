// What two knocks that differ in just one valve tell about that valve.
import ./comparison { Comparison }
import ./echoes { Beat, last_beat }
import ./fittings { Knock }
import ./grid { Spot }
import ./notebook { Recording }
import ./wall { Wall }

// A valve answers at a beat, or else it's hidden while another is shut, or too far away.
pub type Answer = at(Beat) | hidden_by(Spot) | out_of_earshot

pub data ValveNote { valve: Spot, end: Spot, answer: Answer }

pub fn valve_notes(wall: Wall, recordings: [Recording]) -> List<ValveNote> {
  claim every note: ValveNote {
    result.has(note) == (wall.valves.has(note.valve) and is_given(note, recordings))
  }

  // Each note is given once.
  claim every later in 0..result.size {
    every earlier in 0..later { result[earlier] != result[later] }
  }

  without_repeats(wall.valves.flat_map(valve => notes_on(valve, recordings)))
}

spec fn is_given(note: ValveNote, recordings: [Recording]) -> Bool {
  any open in recordings {
    any shut in recordings { note_from(open, shut, note.valve) == note }
  }
}

fn notes_on(valve: Spot, recordings: [Recording]) -> List<ValveNote> {
  claim every note: ValveNote {
    result.has(note) == (note.valve == valve and is_given(note, recordings))
  }

  var notes = List<ValveNote>()
  for done, open in recordings {
    invariant every note: ValveNote {
      notes.has(note) == any earlier in recordings[..done] {
        any shut in recordings { note_from(earlier, shut, valve) == note }
      }
    }

    notes += recordings.filter_map(shut => note_from(open, shut, valve))
  }

  notes
}

fn without_repeats(notes: [ValveNote]) -> List<ValveNote> {
  claim every note: ValveNote { result.has(note) == notes.has(note) }
  claim every later in 0..result.size {
    every earlier in 0..later { result[earlier] != result[later] }
  }

  var kept = List<ValveNote>()
  for note in notes {
    if not kept.has(note) { kept.push(note) }
  }

  kept
}

// Returns none unless shutting this valve is all that was changed between the two knocks.
fn note_from(open: Recording, shut: Recording, valve: Spot) -> ValveNote? {
  spec before = open.trace.strengths
  spec after = shut.trace.strengths
  claim (result is not none) == shuts_just(valve, open.knock, shut.knock)
  claim if result is some(note) {
    note.valve == valve and note.end == open.knock.at and match note.answer {
      :at(first) => before[first] != after[first]
        and every beat in 0..first { before[beat] == after[beat] }
      :hidden_by(other) => open.knock.shut_valves.has(other)
        and every beat in 0..=last_beat { before[beat] == after[beat] }
      :out_of_earshot => open.knock.shut_valves.is_empty()
        and every beat in 0..=last_beat { before[beat] == after[beat] }
    }
  }

  if not shuts_just(valve, open.knock, shut.knock) { return none }
  traces = Comparison { wall: open.trace, drawing: shut.trace }
  answer: Answer = if traces.earliest_mismatch() is some(mismatch) {
    :at(mismatch.beat)
  } else if open.knock.shut_valves.first() is some(other) {
    :hidden_by(other)
  } else {
    :out_of_earshot
  }

  ValveNote { valve, end: open.knock.at, answer }
}

fn shuts_just(valve: Spot, open: Knock, shut: Knock) -> Bool {
  open.at == shut.at
    and shut.shut_valves.has(valve)
    and open.shut_valves == shut.shut_valves.filter(other => other != valve)
}
