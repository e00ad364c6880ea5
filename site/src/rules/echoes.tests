import random
import ./grid { Heading, all_spots }
import ./helpers { laid, path, walk }
import ./street { call_out, last_house }
import ./waves { modeled_strengths }

// Returns each echo's beat, and its level in 81sts, up to beat 12.
fn early_echoes(layout: Layout, knock: Knock) -> List<(Int, Int)> {
  trace = trace_of(layout, knock)
  trace.echo_beats()
    .filter(beat => beat <= 12)
    .map(beat => (Int(beat), trace.strengths[beat] * 81 / 3.pow(beat)))
}

const corner = Spot(0, 0)

test "a cap and an open end return opposite pulses, and bends are silent" {
  layout = laid([path(0, 0, each("rrrd", "rdrr", "drrr"))])
  expect early_echoes(layout, Knock { at: corner }) == [(8, 81)]
  expect early_echoes(layout, Knock { at: corner, open_ends: [Spot(3, 1)] }) == [(8, -81)]
}

test "a tee returns a third, and lets two thirds through each way" {
  layout = laid([path(0, 0, "rrrrr"), path(2, 0, "dd")])

  // These are the tee, the cap, the open end, and the cap again after a bounce off the tee.
  expect early_echoes(layout, Knock { at: corner, open_ends: [Spot(5, 0)] })
    == [(4, -27), (8, 36), (10, -36), (12, -12)]
}

test "a cap and an open end at the same distance cancel" {
  layout = laid([path(0, 0, "rrrr"), path(2, 0, "dd")])
  expect trace_of(layout, Knock { at: corner, open_ends: [Spot(4, 0)] }).strengths[8] == 0
}

test "a shut valve hides everything behind it" {
  layout = laid([path(0, 0, "rrrrr"), path(3, 0, "dd")])
  expect trace_of(layout, Knock { at: corner, shut_valves: [Spot(2, 0)] }).echo_beats() == [4]
}

test "a cap at the limit of earshot is heard in full, and one past it isn't heard" {
  knock = Knock { at: corner }
  expect trace_of(laid([path(0, 0, "rrrrrrrrrrdddddl")]), knock).level(32) == 1.0
  expect trace_of(laid([path(0, 0, "rrrrrrrrrrdddddll")]), knock).echo_beats().is_empty()
}

expect trace_of(Layout(), Knock { at: corner }).echo_beats().is_empty()

const modeled_beats = 12

// A slow model that follows each path by itself, with the textbook formula for a junction.
fn follow(layout: Layout, knock: Knock, leg: Leg, meters: Int, level: F64, edit heard: [F64]) {
  if meters > modeled_beats or level == 0.0 { return }
  if leg.to == knock.at {
    heard[meters] += level
    return
  }

  ways = layout.joined_to(leg.to)
  for next in ways {
    turns_back = if next == leg.from { 1.0 } else { 0.0 }
    factor = if knock.open_ends.has(leg.to) {
      -turns_back
    } else if knock.shut_valves.has(leg.to) {
      turns_back
    } else {
      2.0 / F64(ways.size) - turns_back
    }

    follow(layout, knock, Leg { from: leg.to, to: next }, meters + 1, level * factor, edit heard)
  }
}

test "a trace is the sum of its paths, even with loops" (
  walks: [List<Heading>; 3],
  open: u8,
  shut: u8,
) {
  paths = walks.map(headings => walk(Spot(2, 2), headings))
  layout = laid([path(0, 2, "rr")] + paths)
  knock = Knock {
    at: Spot(0, 2),
    open_ends: [paths[0][open % paths[0].size]].filter(spot => spot != Spot(2, 2)),
    shut_valves: [paths[1][shut % paths[1].size]].filter(spot => spot != Spot(2, 2)),
  }

  var heard = List.filled(modeled_beats + 1, 0.0)
  for next in layout.joined_to(knock.at) {
    follow(layout, knock, Leg { from: knock.at, to: next }, 1, 1.0, edit heard)
  }

  trace = trace_of(layout, knock)
  for beat in 0..=modeled_beats { expect (trace.level(beat) - heard[beat]).abs() < 1e-9 }

  expect trace.strengths == modeled_strengths(layout.pipes, knock, 32)

  // With one pipe at the knocked end, as in a house, the echoes hold no more energy than the knock.
  // With n pipes, each carries the whole knock and their echoes add, which allows n² times as much.
  energy = trace.echo_beats().sum(beat => trace.level(beat) * trace.level(beat))
  expect energy < F64(layout.pipe_count_at(knock.at).pow(2)) + 1e-9
}

test "every knock in every house agrees with the wave model for all 32 beats" {
  set_time_limit(120s)
  for number in 1..=last_house {
    house = call_out(number).house
    for knock in house.wall.all_knocks() {
      expect trace_of(house.plumbing, knock).strengths
        == modeled_strengths(house.plumbing.pipes, knock, 32)
    }
  }
}

test "a wall that's full of pipes agrees with the wave model" (
  seed: Int,
  at: Spot,
  open: Spot,
  shut: Spot,
) {
  var pipes = all_spots().flat_map(spot => [Heading.right, :down].map(it => walk(spot, [it])))
  var rng = random.new(seed)
  rng.shuffle(edit pipes)
  layout = laid(pipes)
  knock = Knock { at, open_ends: [open], shut_valves: [shut] }
  expect trace_of(layout, knock).strengths == modeled_strengths(layout.pipes, knock, 32)
}
