// What the knocks that have been heard say about a drawing.
//
// Only `record` sees the hidden plumbing. The rest works from its recordings, so it can't give away
// anything that the player hasn't heard.
import ./comparison { Comparison, echoes_match }
import ./echoes { Beat, Trace, echo, last_beat, trace_of }
import ./fittings { Knock }
import ./house { House }
import ./layout { Layout }
import ./street { HouseNumber }
import ./valve_notes { valve_notes }
import ./wall { Wall }

// Returns every knock, by end, and then by no valve shut, 1, 2 and both.
pub fn knocks_in_order(wall: Wall) -> List<Knock> {
  claim every knock: Knock { result.has(knock) == wall.all_knocks().has(knock) }

  wall.ends.flat_map(end => wall.all_knocks().filter(knock => knock.at == end))
}

// Returns the name that a struck knock is saved under, such as "6/A12". Changing these would empty
// people's notebooks.
pub fn saved_name(number: HouseNumber, wall: Wall, knock: Knock) -> Text {
  // It starts with its house's number, so a knock can't be entered in another house's notebook.
  claim result.cut('/').0.to_int() == number

  valves = knock.shut_valves.map(valve => wall.name_of(valve)).join("")
  "{number}/{wall.name_of(knock.at)}{valves}"
}

// How the wall answered a knock.
pub data Recording { knock: Knock, trace: Trace }

pub fn record(house: House, heard: [Knock]) -> List<Recording> {
  claim result.size == heard.size
  claim every place, recording in result {
    recording.knock == heard[place] and is_trace_of(recording.trace, house.plumbing, heard[place])
  }

  var recordings = List<Recording>()
  for knock in heard {
    recordings.push(Recording { knock, trace: trace_of(house.plumbing, knock) })
  }

  recordings
}

spec fn is_trace_of(trace: Trace, layout: Layout, knock: Knock) -> Bool {
  every beat in 0..=last_beat { trace.strengths[beat] == echo(layout, knock, beat) }
}

// `difference` is the earliest beat at which the traces differ, or none if they match.
pub data Line { knock: Knock, traces: Comparison, difference: Beat? }

fn Line.new(recording: Recording, drawing: Layout) -> Line {
  claim result.compares(recording, drawing)

  traces = Comparison { wall: recording.trace, drawing: trace_of(drawing, recording.knock) }
  Line { knock: recording.knock, traces, difference: traces.earliest_mismatch()?.beat }
}

spec fn Line.compares(self, recording: Recording, drawing: Layout) -> Bool {
  (heard, drawn) = (@traces.wall.strengths, @traces.drawing.strengths)
  @knock == recording.knock
    and @traces.wall == recording.trace
    and is_trace_of(@traces.drawing, drawing, @knock)
    and match @difference {
      none => every beat in 0..=last_beat { heard[beat] == drawn[beat] }
      some(earliest) => heard[earliest] != drawn[earliest]
        and every beat in 0..earliest { heard[beat] == drawn[beat] }
    }
}

pub data Notebook { lines: List<Line>, untried: Int }

pub fn Notebook.new(wall: Wall, recordings: [Recording], drawing: Layout) -> Notebook {
  claim result.lines.size == recordings.size
  claim every place, line in result.lines { line.compares(recordings[place], drawing) }
  claim result.untried
    == wall.all_knocks().count(knock => not any line in result.lines { line.knock == knock })

  var lines = List<Line>()
  for recording in recordings { lines.push(Line(recording, drawing)) }
  Notebook {
    lines,
    untried: wall.all_knocks().count(knock => not lines.any(line => line.knock == knock)),
  }
}

pub fn Notebook.place_of(self, knock: Knock) -> Size? {
  @lines.find_where(line => line.knock == knock)
}

pub fn Notebook.matching(self) -> Int { @lines.count(line => line.difference is none) }

// Returns the place of the line with the earliest difference. A tie goes to the first.
pub fn Notebook.first_to_mend(self) -> Size? {
  claim (result is none) == (@matching() == @lines.size)
  claim if result is some(marked) {
    marked < @lines.size
      and @lines[marked].difference is some(earliest)
      and every place, line in @lines {
        if line.difference is some(beat) {
          earliest < beat or (earliest == beat and marked <= place)
        }
      }
  }

  var first: (Size, Beat)? = none
  for place, line in @lines {
    beat = line.difference else continue
    if first is some((_, earliest)) and earliest <= beat { continue }
    first = (place, beat)
  }

  first?.0
}

// Each knock that's been heard has one line, which says how its echoes really compare.
pub proof fn lines_are_true(house: House, heard: [Knock], drawing: Layout) {
  spec book = Notebook(house.wall, record(house, heard), drawing)
  claim book.lines.map(line => line.knock) == heard
  claim every line in book.lines {
    (line.difference is none) == echoes_match(house, drawing, line.knock)
  }

  claim every line in book.lines {
    is_trace_of(line.traces.wall, house.plumbing, line.knock)
      and is_trace_of(line.traces.drawing, drawing, line.knock)
  }

  claim every line in book.lines {
    if line.difference is some(earliest) {
      every beat in 0..=earliest {
        (echo(house.plumbing, line.knock, beat) == echo(drawing, line.knock, beat))
          == (beat < earliest)
      }
    }
  }

  claim book.matching() == heard.count(knock => echoes_match(house, drawing, knock))
}

// Two plumbings that sound alike for the knocks that have been heard get the same notebook.
pub proof fn tells_only_what_was_heard(one: House, other: House, heard: [Knock], drawing: Layout) {
  require one.wall == other.wall
  require every knock in heard { echoes_match(one, other.plumbing, knock) }
  claim valve_notes(one.wall, record(one, heard)) == valve_notes(other.wall, record(other, heard))
  claim Notebook(one.wall, record(one, heard), drawing)
    == Notebook(other.wall, record(other, heard), drawing)
}
