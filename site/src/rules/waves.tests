// A second model of the echoes, which shares no calculation with echoes.stet or fittings.stet. It
// goes by the textbook: n pipes that meet have one pressure, which is 2 / n of all that arrives,
// and each gets back that pressure less what it brought.
import ./fittings { Knock }
import ./grid { Spot, columns, rows }
import ./layout { Pipe }

pub const spot_count = columns * rows

pub fn index_of(spot: Spot) -> Int { spot.row * columns + spot.column }

// The thirds that a pipe gets of all that arrives at its mouth, and of what it brought there
// itself.
type Mouth { spot: Int, of_all: Int, of_own: Int }

fn mouth_at(spot: Spot, pipes_there: Int, knock: Knock) -> Mouth {
  (of_all, of_own) = if spot == knock.at {
    (0, 0)
  } else if knock.open_ends.has(spot) {
    (0, -3)
  } else if knock.shut_valves.has(spot) {
    (0, 3)
  } else {
    (6 / pipes_there, -3)
  }

  Mouth { spot: index_of(spot), of_all, of_own }
}

// Returns the strengths up to and including beat `until`, in a trace's units.
pub fn modeled_strengths(pipes: [Pipe], knock: Knock, until: Int) -> List<Int> {
  var pipe_counts = [0; spot_count]
  for pipe in pipes {
    pipe_counts[index_of(pipe.from)] += 1
    pipe_counts[index_of(pipe.to)] += 1
  }

  // Each pipe has two mouths, side by side in this list, and a wave on its way to each.
  var mouths = List<Mouth>(), waves = List<Int>()
  for pipe in pipes {
    for (from, to) in [(pipe.from, pipe.to), (pipe.to, pipe.from)] {
      mouths.push(mouth_at(to, pipe_counts[index_of(to)], knock))
      waves.push(if from == knock.at { 3 } else { 0 })
    }
  }

  var strengths: List<Int> = [0]
  for _ in 0..until {
    var arriving = [0; spot_count]
    for i, mouth in mouths { arriving[mouth.spot] += waves[i] }
    strengths.push(arriving[index_of(knock.at)])
    for i, mouth in mouths {
      waves[i] = mouth.of_all * arriving[mouth.spot] + mouth.of_own * waves[i]
    }

    for i in 0..waves.size by 2 { waves.swap(i, i + 1) }
  }

  strengths
}
