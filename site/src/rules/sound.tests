import ./echoes { trace_of }
import ./street { call_out }

fn lone_echo(beat: Size, sign: Int) -> List<F32> {
  strengths = List.filled_by(last_beat + 1, it => if it == beat { sign * 3.pow(beat) } else { 0 })
  samples_of(Trace { strengths })
}

test "an echo starts on the very sample of its beat" {
  beat = each(2, 10, 32)
  (heard, knock_alone) = (lone_echo(beat, each(1, -1)), lone_echo(beat, 0))
  start = beat * 3360

  // A tone starts from zero, so its first sample is still silent.
  expect heard[..=start] == knock_alone[..=start] and heard[start + 1] != knock_alone[start + 1]
}

// Estimates the pitch from how often the wave rises through zero in a tenth of a second.
fn hertz_at(samples: [F32], start: Int) -> Int {
  var rises = 0
  for i in start..start + 2400 {
    if samples[i] <= 0.0 < samples[i + 1] { rises += 1 }
  }

  rises * 10
}

expect hertz_at(lone_echo(10, 1), 34_000) == 880 and hertz_at(lone_echo(10, -1), 34_000) == 220

test "no knock is loud enough to distort" {
  house = call_out(each(1..=6)).house
  for knock in house.wall.all_knocks() {
    expect samples_of(trace_of(house.plumbing, knock)).all(sample => sample.abs() < 1.0)
  }
}
