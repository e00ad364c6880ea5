// Synthesizes the sound of a knock and its echoes.
import math { tau }
import ./echoes { Trace, last_beat }

// Real sound goes a meter in 3 ms, so this is about fifty times slower.
pub const beat_milliseconds = 140

pub const sample_rate = 24_000
const samples_per_beat = sample_rate * beat_milliseconds / 1000
const ring_samples = 4 * samples_per_beat

// One of the tones in which a struck pipe rings. It fades to about a third in `seconds`.
type Partial { hertz: F64, volume: F64, seconds: F64 }

const clank = [
  Partial { hertz: 147.0, volume: 0.26, seconds: 0.04 },
  Partial { hertz: 405.0, volume: 0.22, seconds: 0.06 },
  Partial { hertz: 1117.0, volume: 0.14, seconds: 0.03 },
  Partial { hertz: 2190.0, volume: 0.10, seconds: 0.015 },
  Partial { hertz: 3620.0, volume: 0.08, seconds: 0.006 },
]

// An ear can't tell a pulse from its opposite, so a peak is played high and bright, and a dip low
// and hollow.
const ping = [
  Partial { hertz: 880.0, volume: 0.30, seconds: 0.07 },
  Partial { hertz: 2429.0, volume: 0.10, seconds: 0.035 },
  Partial { hertz: 4752.0, volume: 0.04, seconds: 0.012 },
]

const bonk = [
  Partial { hertz: 220.0, volume: 0.44, seconds: 0.07 },
  Partial { hertz: 440.0, volume: 0.14, seconds: 0.045 },
  Partial { hertz: 660.0, volume: 0.10, seconds: 0.025 },
]

fn ring(partials: [Partial]) -> List<F64> {
  List.filled_by(ring_samples, sample => {
    time = F64(sample) / F64(sample_rate)
    partials.sum(it => it.volume * (tau * it.hertz * time).sin() * (-time / it.seconds).exp())
  })
}

// The knock and its echoes are one recording, so a busy page can't put them out of time.
pub fn samples_of(trace: Trace) -> List<F32> {
  var samples = List.filled(last_beat * samples_per_beat + ring_samples, 0.0)
  mix(edit samples, ring(clank), 0, 1.0)

  (peak, dip) = (ring(ping), ring(bonk))
  for beat in trace.echo_beats() {
    level = trace.level(beat)

    // Faint echoes are brought up a little, as they are on the trace.
    mix(edit samples, if level > 0.0 { peak } else { dip }, beat, level.abs().pow(0.7))
  }

  samples.map(sample => F32(sample))
}

fn mix(edit samples: [F64], voice: [F64], beat: Int, volume: F64) {
  for i, sample in voice { samples[beat * samples_per_beat + i] += sample * volume }
}
