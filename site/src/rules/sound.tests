import ./echoes { trace_of }
import ./street { call_out }
import ./waves { modeled_strengths }

fn lone_echo(beat: Size, sign: Int) -> List<F32> {
  strengths = List.filled_by(last_beat + 1, it => if it == beat { sign * 3.pow(beat) } else { 0 })
  samples_of(Trace { strengths })
}

test "an echo starts on the very sample of its beat" {
  beat = each(2, 10, 32)
  (heard, knock_alone) = (lone_echo(beat, each(1, -1)), lone_echo(beat, 0))
  start = beat * 3360

  // A tone starts from zero, so its first sample is still silent.
  expect heard[..=start] == knock_alone[..=start] and heard[start + 1] != knock_alone[start + 1]
}

// Estimates the pitch from how often the wave rises through zero in a tenth of a second.
fn hertz_at(samples: [F32], start: Int) -> Int {
  var rises = 0
  for i in start..start + 2400 {
    if samples[i] <= 0.0 < samples[i + 1] { rises += 1 }
  }

  rises * 10
}

expect hertz_at(lone_echo(10, 1), 34_000) == 880 and hertz_at(lone_echo(10, -1), 34_000) == 220

test "no knock is loud enough to distort" {
  house = call_out(each(1..=6)).house
  for knock in house.wall.all_knocks() {
    expect samples_of(trace_of(house.plumbing, knock)).all(sample => sample.abs() < 1.0)
  }
}

// Returns what a full echo adds to a recording, from the start of its beat.
fn voice(sign: Int) -> List<F64> {
  (heard, knock_alone) = (lone_echo(32, sign), lone_echo(32, 0))
  start = 32 * 3360
  List.filled_by(heard.size - start, i => F64(heard[start + i]) - F64(knock_alone[start + i]))
}

test "a real knock's recording has each echo on the sample of its beat, and nothing else" {
  set_time_limit(120s)
  house = call_out(each(1..=8)).house
  (knock_alone, peak, dip) = (lone_echo(0, 0), voice(1), voice(-1))
  for knock in house.wall.all_knocks() {
    var expected = knock_alone.map(sample => F64(sample))
    for beat, strength in modeled_strengths(house.plumbing.pipes, knock, 32) {
      if strength == 0 { continue }
      volume = (F64(strength.abs()) / F64(3.pow(beat))).pow(0.7)
      for i, sample in (if strength > 0 { peak } else { dip }) {
        expected[beat * 3360 + i] += volume * sample
      }
    }

    heard = samples_of(trace_of(house.plumbing, knock))
    expect heard.size == expected.size

    // This allows only for the samples' rounding to 32 bits.
    expect List
      .filled_by(heard.size, i => F64(heard[i]) - expected[i])
      .all(error => error.abs() < 1e-6)
  }
}

test "the knock is heard at once, and has died away before the first echo can come" {
  knock_alone = lone_echo(0, 0)
  expect knock_alone[..48].any(sample => sample.abs() > 0.3)
  expect knock_alone[2 * 3360..].all(sample => sample.abs() < 0.01)
}

// Round trips are even, no echo is stronger than the knock, and each rings for four beats. So
// nothing in any house or drawing is louder than one of these.
test "full echoes at every second beat don't distort" {
  signs = [each(1, 0, -1), each(1, 0, -1)]
  strengths = List.filled_by(last_beat + 1, beat => if beat > 0 and beat % 2 == 0 {
    signs[beat / 2 % 2] * 3.pow(beat)
  } else {
    0
  })

  expect voice(1).size == 4 * 3360
  expect samples_of(Trace { strengths }).all(sample => sample.abs() < 1.0)
}
