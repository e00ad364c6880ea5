import ./echoes { earshot }
import ./house { House }
import ./notebook { knocks_in_order, record }
import ./street { call_out, last_house }
import ./wording { valve_note_text }

fn notes_after(house: House, heard: [Knock]) -> List<Text> {
  valve_notes(house.wall, record(house, heard)).map(note => valve_note_text(house.wall, note))
}

test "knocks from two ends, or that differ in both valves, give no note" {
  house = call_out(6).house
  all = knocks_in_order(house.wall)
  (one, other) = each((0, 5), (0, 3), (1, 2), (1, 1))
  expect notes_after(house, [all[one], all[other]]) == []
}

test "a valve that's too far away isn't blamed on another that's shut" {
  house = House.from_plan("""
    A-+-+-+-+-+-+-+-+-+-+
                        |
    . . *-2-1-+-+-+-+-+-+
    """)
  all = knocks_in_order(house.wall)
  expect notes_after(house, all[..2]) == ["Valve 1 can't be heard from A, so it's over 16 m away"]
}

// This walks along the real pipes, and uses no echoes.
test "in every house, the notes give each valve's true distance, or why it can't be heard" {
  set_time_limit(120s)
  hundreds = each(0..=last_house / 100)
  for number in max(100 * hundreds, 1)..=min(100 * hundreds + 99, last_house) {
    real = call_out(number).house
    var expected = Set<ValveNote>()
    for end in real.wall.ends {
      for valve in real.wall.valves {
        meters = real.plumbing.distances_from(end).get(valve) else panic("the valve is loose")
        expect meters <= earshot
        expected.add(ValveNote { valve, end, answer: :at(2 * meters) })
        for other in real.wall.valves.filter(it => it != valve) {
          if real.plumbing.distances_from(end, stopping_at: [other]).has(valve) { continue }
          expected.add(ValveNote { valve, end, answer: :hidden_by(other) })
        }
      }
    }

    notes = valve_notes(real.wall, record(real, knocks_in_order(real.wall)))
    expect Set.of(notes) == expected and notes.size == expected.size
  }
}
